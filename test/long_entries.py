#!/usr/bin/env python3
"""Runs the built server with entries as long as the workload limit lets them get."""
import sys

sys.dont_write_bytecode = True
from harness import run

LONGEST_PARTS = ["x" * 17] * 20 + ["x" * 16] * 10
FIVE_ALLERGENS = ["celery", "eggs", "fish", "milk", "soy"]


def parts_grow(company):
    """Recipes are added until they're refused, and then every part grows as long as it can be."""
    ingredients = [company.add_ingredient(name, parts=["a"]) for name in "ABCDE"]
    company.fill(lambda: company.recipe(ingredients))
    for id, allergen in zip(ingredients, FIVE_ALLERGENS):
        revision = {"per_100g": company.ingredients[id]["per_100g"], "allergens": [allergen],
                    "parts": LONGEST_PARTS}
        company.call(company.supplier, "PUT", f"/ingredients/{id}", revision)

    entries = [f"{name} ({', '.join(LONGEST_PARTS)})" for name in "ABCDE"]
    assert len(company.recipes) == sum(sorted(it["ingredients"]) == entries and it["allergens"] == FIVE_ALLERGENS
                                       for it in company.pending_labels())


def brackets_double(company):
    """The labels would be gigabytes long if the innermost recipe grew. Its parts still may."""
    jams = [company.add_ingredient(f"{i:x<200}", parts=LONGEST_PARTS) for i in range(100)]
    jam = company.add_ingredient("Jam", parts=["a"])
    base = company.add_recipe([jam])
    top = company.fill(company.doubled)
    for method, path, body in (("PUT", f"/recipes/{base}", company.recipe(jams)),
                               ("POST", "/recipes", company.in_brackets([top] * 100))):
        status, reply = company.send(company.formulator, method, path, body)
        assert (status, reply["error"]) == (409, "conflict") and "too many recipes" in reply["message"], reply

    revision = {"per_100g": company.ingredients[jam]["per_100g"], "allergens": ["soy"], "parts": LONGEST_PARTS}
    preview = company.call(company.reviewer, "POST", f"/ingredients/{jam}/preview", revision)
    assert len(preview["changed"]) == len(company.recipes)
    company.call(company.supplier, "PUT", f"/ingredients/{jam}", revision)
    company.kill()
    company.start()

    label = company.label(top)["label"]
    copies = sum(it.count(f"Jam ({', '.join(LONGEST_PARTS)})") for it in label["ingredients"])
    assert copies == 2 ** (len(company.recipes) - 1) and label["allergens"] == ["soy"]
    assert sum(1 for _ in company.pending_labels()) == len(company.recipes)
    compared = company.call(company.reviewer, "GET", f"/labels/{top}/compare?from=1")
    assert compared["difference"]["ingredients"]["to"] == label["ingredients"]


def check_too_long(company, id, top):
    def shown():
        return company.call(company.supplier, "GET", f"/ingredients/{id}"), company.label(top)

    before = shown()
    status, reply = company.rename(id, "n" * 200)
    assert (status, reply["error"]) == (409, "conflict") and "With that name" in reply["message"], reply
    assert shown() == before


def names_grow(company):
    """A full server takes a longer name only once there's room, and a revision still fits."""
    salt, pepper = company.add_ingredient("s"), company.add_ingredient("p")
    peppered = [company.add_recipe([salt, pepper]) for _ in range(200)]
    others = [company.add_ingredient(f"{i:x<199}.") for i in range(99)]
    base = company.add_recipe([salt] + others)
    company.fill(lambda: company.recipe([base]))
    check_too_long(company, salt, base)
    check_too_long(company, pepper, peppered[0])  # Its own labels would fit, but not with the rest.

    assert company.rename(pepper, "P")[0] == 200
    for id, name in zip(others, "ab"):
        assert company.rename(id, name)[0] == 200
    assert company.rename(salt, "n" * 200)[0] == 200
    company.check_label(peppered[0])
    company.check_revision(salt, base)


def name_doubles(company):
    """The labels would be over a gigabyte long if the innermost name grew."""
    salt = company.add_ingredient("s")
    company.add_recipe([salt])
    check_too_long(company, salt, company.fill(company.doubled))


run(parts_grow, brackets_double, names_grow, name_doubles)
