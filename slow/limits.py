#!/usr/bin/env python3
"""Fills the server to its workload limit in the costliest ways, and has it all revised and renamed.

It takes about 15 minutes. Run it with the built server's path in PROGRAM, and a free port in PORT.
"""
import os
import random
import sys
import time

sys.path.insert(0, os.path.join(os.path.dirname(__file__), "..", "test"))
from harness import ADMIN, SERVING_GRAMS, run

# 500 bytes, mostly of a musical note, which is three characters when names are compared.
SLOWEST_PARTS = ["a" + "\U0001d160" * 4] * 29 + ["abc\U0001d160"]


def many(company):
    """As many labels as there can be, each with the longest names."""
    salt = company.add_ingredient("s" * 200)
    size = {"description": "d" * 200, "grams": SERVING_GRAMS}
    company.call(ADMIN, "PUT", "/serving-sizes/bar", size)
    top = company.fill(lambda: {**company.recipe([salt]), "name": "n" * 200})
    company.check_revision(salt, top)


def tangled(company):
    """Each recipe is made from 100 earlier ones."""
    salt, *others = [company.add_ingredient(f"ingredient {i}") for i in range(200)]
    for _ in range(100):
        company.add_recipe([salt] + random.sample(others, 99))
    top = company.fill(lambda: company.recipe(random.sample(list(company.recipes), 100)))
    company.check_revision(salt, top)


def lopsided(company):
    """Long numerators from tiny yields, which are multiplied by another chain's long denominator."""
    salt, *others = [company.add_ingredient(f"ingredient {i}") for i in range(100)]
    reduced, blended = company.add_recipe([salt] + others), company.add_recipe([salt])
    for _ in range(400):
        reduced = company.add_recipe([reduced], cooked=0.000001)
    for _ in range(900):
        blended = company.add_recipe([blended, salt])
    company.check_revision(salt, company.fill(lambda: company.recipe([blended] + [reduced] * 99)))


def crowded(company):
    """Each label lists 2,000 ingredients, with names as short as can be."""
    salt, *others = [company.add_ingredient(chr(0x4E00 + i)) for i in range(2_000)]
    blends = [company.add_recipe([salt] + others[i:i + 99]) for i in range(0, len(others), 99)]
    base = company.add_recipe(blends)
    company.check_revision(salt, company.fill(lambda: company.recipe([base])))


def grow_parts(company, jam, top):
    revision = {"per_100g": company.ingredients[jam]["per_100g"], "allergens": ["soy"], "parts": SLOWEST_PARTS}
    preview = company.call(company.reviewer, "POST", f"/ingredients/{jam}/preview", revision)
    assert len(preview["changed"]) == len(company.recipes)

    started = time.monotonic()
    company.call(company.supplier, "PUT", f"/ingredients/{jam}", revision)
    print(f"{len(company.recipes)} labels got new parts in {time.monotonic() - started:.2f} s")
    company.kill()
    company.start()
    label = company.label(top)["label"]
    assert label["allergens"] == ["soy"] and f"Jam ({', '.join(SLOWEST_PARTS)})" in "".join(label["ingredients"])


def nested_brackets(company):
    """Each recipe is the one before, in brackets."""
    jam = company.add_ingredient("Jam", parts=["a"])
    company.add_recipe([jam])
    top = company.fill(lambda: {**company.in_brackets([company.newest_recipe()]), "name": "é" * 100})
    grow_parts(company, jam, top)


def huge_entries(company):
    """Labels double in length, until they're megabytes of one ingredient's parts."""
    jam = company.add_ingredient("Jam", parts=["a"])
    company.add_recipe([jam])
    grow_parts(company, jam, company.fill(company.doubled))


def repeated_entries(company):
    """All 100 lines of each recipe have the same long entry."""
    jam = company.add_ingredient("Jam", parts=["a"])
    inner = company.add_recipe([jam])
    for _ in range(8):
        inner = company.post_recipe(company.doubled())
    grow_parts(company, jam, company.fill(lambda: company.in_brackets([inner] * 100)))


def watered(company):
    """A chain whose long weights all have to be ranked against added water."""
    jam = company.add_ingredient("Jam", parts=["a"])
    body = company.recipe([company.add_ingredient(f"ingredient {i}") for i in range(99)] + [jam])
    body["lines"][0]["water"] = True
    company.post_recipe(body)
    grow_parts(company, jam, company.fill(lambda: company.recipe([company.newest_recipe(), jam])))


def rename_everywhere(company):
    """Each scene's first ingredient is in every recipe. A name of the same length needs no room."""
    id, ingredient = next(iter(company.ingredients.items()))
    name = "z" * len(ingredient["name"].encode())
    started = time.monotonic()
    assert company.rename(id, name)[0] == 200
    print(f"{len(company.recipes)} labels got a new name in {time.monotonic() - started:.2f} s")
    shown = company.label(company.newest_recipe())
    assert shown["cause"] == {"renamed": id} and name in "".join(shown["label"]["ingredients"])


run(many, tangled, lopsided, crowded, nested_brackets, huge_entries, repeated_entries, watered,
    after_each=rename_everywhere)
