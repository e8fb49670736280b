#!/usr/bin/env python3
"""Runs the built server with amounts as long as the workload limit lets tiny yields make them."""
import sys
from functools import partial

sys.dont_write_bytecode = True
from harness import ADMIN, UNITS, run


def reduced_in_brackets(company, cooked, copies, value):
    """Up to `copies` recipes are made of one whose brackets hide 400 levels at this yield."""
    company.set_standards(step=1, serving_grams=100)
    salt = company.add_ingredient("Salt", per_100g=dict.fromkeys(UNITS, value))
    plain = company.add_recipe([salt], grams=100, cooked=1)
    company.approve(plain)

    top = company.add_recipe([salt], grams=100, cooked=1)
    for _ in range(400):
        top = company.add_recipe([top], grams=100, cooked=cooked)
    bracketed = company.post_recipe(company.in_brackets([top], grams=100, cooked=1))
    company.fill(lambda: company.recipe([bracketed], grams=100, cooked=1), tries=copies)

    warning = {"per_100g": dict.fromkeys(UNITS, 1), "allergens": ["peanuts"]}
    company.call(company.supplier, "PUT", f"/ingredients/{salt}", warning)
    shown = company.label(plain)
    assert shown["status"] == "pending" and shown["label"]["allergens"] == ["peanuts"]
    company.call(ADMIN, "PUT", "/serving-sizes/bar", {"description": "1 big bar", "grams": 100})


run(partial(reduced_in_brackets, cooked=0.000001, copies=3_000, value=1),
    partial(reduced_in_brackets, cooked=0.01, copies=8_500, value=1),
    partial(reduced_in_brackets, cooked=0.000001, copies=3_000, value=0))
