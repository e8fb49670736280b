#!/usr/bin/env python3
"""Runs the built server with amounts as long as the workload limit lets tiny yields make them."""
import sys

sys.dont_write_bytecode = True
from full_size import ADMIN, UNITS, Company


def recipe(kind, id, cooked=1, **marks):
    line = {"kind": kind, "id": id, "grams": 100, **marks}
    return {"name": "Bar", "serving_size": "bar", "yield": cooked, "lines": [line]}


def add(company, body):
    return company.call(company.formulator, "POST", "/recipes", body)["id"]


def reduced_in_brackets(company, cooked, copies, value):
    """Up to `copies` recipes are made of one whose brackets hide 400 levels at this yield."""
    table = {"bands": [{"from": 0, "step": 1}]}
    company.call(ADMIN, "PUT", "/rounding-tables", dict.fromkeys(UNITS, table))
    company.call(ADMIN, "PUT", "/serving-sizes/bar", {"description": "1 bar", "grams": 100})
    body = {"name": "Salt", "per_100g": dict.fromkeys(UNITS, value), "allergens": []}
    salt = company.call(company.supplier, "POST", "/ingredients", body)["id"]
    plain = add(company, recipe("ingredient", salt))
    decision = {"label_version": 1, "verdict": "approved"}
    company.call(company.reviewer, "POST", f"/labels/{plain}/decisions", decision)

    top = add(company, recipe("ingredient", salt))
    for _ in range(400):
        top = add(company, recipe("recipe", top, cooked))
    bracketed = add(company, recipe("recipe", top, brackets=True))
    for _ in range(copies):
        status, reply = company.send(company.formulator, "POST", "/recipes", recipe("recipe", bracketed))
        if status != 201:
            break

    warning = {"per_100g": dict.fromkeys(UNITS, 1), "allergens": ["peanuts"]}
    company.call(company.supplier, "PUT", f"/ingredients/{salt}", warning)
    shown = company.label(plain)
    assert shown["status"] == "pending" and shown["label"]["allergens"] == ["peanuts"]
    company.call(ADMIN, "PUT", "/serving-sizes/bar", {"description": "1 big bar", "grams": 100})
    assert status == 409 and "too many recipes" in reply["message"], (status, reply)


for cooked, copies, value in ((0.000001, 3_000, 1), (0.01, 8_500, 1), (0.000001, 3_000, 0)):
    with Company() as company:
        company.set_up()
        reduced_in_brackets(company, cooked, copies, value)
