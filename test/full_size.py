#!/usr/bin/env python3
"""Runs the built server at full size, and checks its labels against Python's exact fractions."""
import random
import sys

sys.dont_write_bytecode = True
from harness import run


def wide(company):
    salt, *others = [company.add_ingredient(f"ingredient {i}") for i in range(500)]
    bases = [company.add_recipe([salt] + random.sample(others, 8)) for _ in range(500)]
    for count in (1_000, 3_500):
        bases = [company.add_recipe(random.sample(bases, 2) + random.sample(others, 6))
                 for _ in range(count)]
    company.check_revision(salt, bases[-1])


def deep(company):
    ingredients = [company.add_ingredient(f"ingredient {i}") for i in range(5)]
    top = company.add_recipe(ingredients)
    for level in range(1_000):
        top = company.add_recipe([top, ingredients[level % 5]])
    company.check_revision(ingredients[0], top)


def at_the_limit(company):
    """The longest labels, until recipes are refused. A supplier's revision still has to fit."""
    ingredients = [company.add_ingredient(f"{i:x<199}.") for i in range(100)]
    base = company.add_recipe(ingredients)
    company.check_revision(ingredients[0], company.fill(lambda: company.recipe([base])))


run(wide, deep, at_the_limit)
