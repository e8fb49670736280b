#!/usr/bin/env python3
"""Fills the server to its workload limit in the costliest ways, and has a supplier revise it all.

It takes a few minutes. Run it with the built server's path in PROGRAM, and a free port in PORT.
"""
import os
import random
import sys

sys.path.insert(0, os.path.join(os.path.dirname(__file__), "..", "test"))
from full_size import ADMIN, SERVING_GRAMS, Company


def many(company):
    """As many labels as there can be, each with the longest names."""
    salt = company.add_ingredient("s" * 200)
    size = {"description": "d" * 200, "grams": SERVING_GRAMS}
    company.call(ADMIN, "PUT", "/serving-sizes/bar", size)
    top = company.fill(lambda: {**company.recipe([salt]), "name": "n" * 200})
    company.check_revision(salt, top)


def tangled(company):
    """Each recipe is made from 100 earlier ones."""
    salt, *others = [company.add_ingredient(f"ingredient {i}") for i in range(200)]
    for _ in range(100):
        company.add_recipe([salt] + random.sample(others, 99))
    top = company.fill(lambda: company.recipe(random.sample(list(company.recipes), 100)))
    company.check_revision(salt, top)


random.seed(1)
for scene in (many, tangled):
    with Company() as company:
        company.set_up()
        scene(company)
