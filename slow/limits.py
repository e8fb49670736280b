#!/usr/bin/env python3
"""Fills the server to its workload limit in the costliest ways, and has a supplier revise it all.

It takes a few minutes. Run it with the built server's path in PROGRAM, and a free port in PORT.
"""
import os
import random
import sys

sys.path.insert(0, os.path.join(os.path.dirname(__file__), "..", "test"))
from full_size import ADMIN, SERVING_GRAMS, Company


def many(company):
    """As many labels as there can be, each with the longest names."""
    salt = company.add_ingredient("s" * 200)
    size = {"description": "d" * 200, "grams": SERVING_GRAMS}
    company.call(ADMIN, "PUT", "/serving-sizes/bar", size)
    top = company.fill(lambda: {**company.recipe([salt]), "name": "n" * 200})
    company.check_revision(salt, top)


def tangled(company):
    """Each recipe is made from 100 earlier ones."""
    salt, *others = [company.add_ingredient(f"ingredient {i}") for i in range(200)]
    for _ in range(100):
        company.add_recipe([salt] + random.sample(others, 99))
    top = company.fill(lambda: company.recipe(random.sample(list(company.recipes), 100)))
    company.check_revision(salt, top)


def lopsided(company):
    """Long numerators from tiny yields, which are multiplied by another chain's long denominator."""
    salt, *others = [company.add_ingredient(f"ingredient {i}") for i in range(100)]
    reduced, blended = company.add_recipe([salt] + others), company.add_recipe([salt])
    for _ in range(400):
        body = {**company.recipe([reduced]), "yield": 0.000001}
        reduced = company.call(company.formulator, "POST", "/recipes", body)["id"]
        company.recipes[reduced] = body
    for _ in range(900):
        blended = company.add_recipe([blended, salt])
    company.check_revision(salt, company.fill(lambda: company.recipe([blended] + [reduced] * 99)))


def crowded(company):
    """Each label lists 2,000 ingredients, with names as short as can be."""
    salt, *others = [company.add_ingredient(chr(0x4E00 + i)) for i in range(2_000)]
    blends = [company.add_recipe([salt] + others[i:i + 99]) for i in range(0, len(others), 99)]
    base = company.add_recipe(blends)
    company.check_revision(salt, company.fill(lambda: company.recipe([base])))


random.seed(1)
for scene in (many, tangled, lopsided, crowded):
    with Company() as company:
        company.set_up()
        scene(company)
