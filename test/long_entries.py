#!/usr/bin/env python3
"""Runs the built server with entries as long as the workload limit lets them get."""
import random
import sys

sys.dont_write_bytecode = True
from full_size import Company

LONGEST_PARTS = ["x" * 17] * 20 + ["x" * 16] * 10
FIVE_ALLERGENS = ["celery", "eggs", "fish", "milk", "soy"]


def parts_grow(company):
    """Recipes are added until they're refused, and then every part grows as long as it can be."""
    ingredients = [company.add_ingredient(name, parts=["a"]) for name in "ABCDE"]
    company.fill(lambda: company.recipe(ingredients))
    for id, allergen in zip(ingredients, FIVE_ALLERGENS):
        revision = {"per_100g": company.ingredients[id]["per_100g"], "allergens": [allergen],
                    "parts": LONGEST_PARTS}
        company.call(company.supplier, "PUT", f"/ingredients/{id}", revision)

    entries = [f"{name} ({', '.join(LONGEST_PARTS)})" for name in "ABCDE"]
    assert len(company.recipes) == sum(sorted(it["ingredients"]) == entries and it["allergens"] == FIVE_ALLERGENS
                                       for it in company.pending_labels())


random.seed(1)
for scene in (parts_grow,):
    with Company() as company:
        company.set_up()
        scene(company)
