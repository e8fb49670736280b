#!/usr/bin/env python3
"""Runs the built server at full size, and checks its labels against Python's exact fractions."""
import http.client
import json
import os
import random
import subprocess
import tempfile
import time
from fractions import Fraction

UNITS = {"energy": "kcal", "fat": "g", "saturated_fat": "g", "trans_fat": "g", "cholesterol": "mg",
         "sodium": "mg", "carbohydrate": "g", "fiber": "g", "sugars": "g", "protein": "g"}
ADMIN = "an-admin-token-for-scripts"
SERVING_GRAMS = 30


class Company:
    """A server, and a copy of what was sent to it."""

    def __init__(self, **settings):
        self.settings = settings

    def __enter__(self):
        self.folder = tempfile.TemporaryDirectory()
        self.ingredients, self.recipes = {}, {}
        self.start()
        return self

    def __exit__(self, *_):
        self.kill()
        self.folder.cleanup()

    def start(self):
        env = {**os.environ, "ADMIN_TOKENS": f"root:{ADMIN}", "DATA": self.folder.name, **self.settings}
        self.server = subprocess.Popen([os.environ["PROGRAM"]], env=env, stdout=subprocess.PIPE,
                                       stderr=subprocess.DEVNULL)
        assert self.server.stdout.readline(), "the server didn't start"
        self.connection = http.client.HTTPConnection("127.0.0.1", int(os.environ["PORT"]), timeout=120)

    def kill(self):
        self.connection.close()
        self.server.kill()
        self.server.wait()

    def send(self, token, method, path, body=None):
        headers = {"authorization": f"Bearer {token}", "content-type": "application/json"}
        self.connection.request(method, path, None if body is None else json.dumps(body), headers)
        response = self.connection.getresponse()
        return response.status, json.loads(response.read())

    def call(self, *request):
        status, reply = self.send(*request)
        assert status in (200, 201), (status, reply)
        return reply

    def set_up(self):
        self.supplier, self.formulator, self.reviewer = (
            self.call(ADMIN, "POST", "/users", {"name": role, "role": role})["token"]
            for role in ("supplier", "formulator", "reviewer"))
        table = {"bands": [{"from": 0, "step": 0.01}]}
        self.call(ADMIN, "PUT", "/rounding-tables", {nutrient: table for nutrient in UNITS})
        self.call(ADMIN, "PUT", "/serving-sizes/bar", {"description": "1 bar", "grams": SERVING_GRAMS})

    def add_ingredient(self, name, **more):
        values = {nutrient: value_below(35) for nutrient in UNITS}
        values.update(saturated_fat=value_below(values["fat"] / 2), trans_fat=value_below(values["fat"] / 2),
                      sugars=value_below(values["carbohydrate"]))
        body = {"name": name, "per_100g": values, "allergens": [], **more}
        id = self.call(self.supplier, "POST", "/ingredients", body)["id"]
        self.ingredients[id] = body
        return id

    def recipe(self, ids):
        lines = [{"kind": "recipe" if id in self.recipes else "ingredient", "id": id,
                  "grams": random.randrange(100, 50_000) / 100} for id in ids]
        cooked = random.randrange(950, 1001) / 1000
        return {"name": "Bar", "serving_size": "bar", "yield": cooked, "lines": lines}

    def add_recipe(self, ids):
        body = self.recipe(ids)
        id = self.call(self.formulator, "POST", "/recipes", body)["id"]
        self.recipes[id] = body
        return id

    def fill(self, next_recipe):
        """Adds recipes until the workload limit refuses one, and returns the last that was taken."""
        for _ in range(100_000):
            body = next_recipe()
            status, reply = self.send(self.formulator, "POST", "/recipes", body)
            if status != 201:
                break
            self.recipes[reply["id"]] = body

        assert status == 409 and "too many recipes" in reply["message"], (status, reply)
        return list(self.recipes)[-1]

    def rename(self, id, name):
        status, reply = self.send(self.formulator, "PUT", f"/ingredients/{id}/name", {"name": name})
        if status == 200:
            self.ingredients[id]["name"] = name
        return status, reply

    def label(self, id):
        return self.call(self.reviewer, "GET", f"/labels/{id}")

    def pending_labels(self):
        cursor = ""
        while cursor is not None:
            page = self.call(self.reviewer, "GET", f"/labels?status=pending&limit=200&from={cursor}")
            yield from (it["label"] for it in page["items"])
            cursor = page["next"]

    def check_label(self, id):
        """Takes a serving apart from the top down. A recipe is newer than those inside it."""
        grams = {id: Fraction(SERVING_GRAMS)}
        for recipe_id, recipe in reversed(self.recipes.items()):
            if recipe_id in grams:
                made = sum(exact(line["grams"]) for line in recipe["lines"]) * exact(recipe["yield"])
                batches = grams.pop(recipe_id) / made
                for line in recipe["lines"]:
                    grams[line["id"]] = grams.get(line["id"], 0) + batches * exact(line["grams"])

        label = self.label(id)["label"]
        used = [(weight, self.ingredients[it]) for it, weight in grams.items()]
        used.sort(key=lambda entry: (-entry[0], entry[1]["name"]))
        assert label["ingredients"] == [it["name"] for _, it in used]
        for nutrient, unit in UNITS.items():
            amount = sum(weight * exact(it["per_100g"][nutrient]) / 100 for weight, it in used)
            number, printed_unit = label["nutrients"][nutrient].split()
            assert printed_unit == unit
            assert Fraction(number) == Fraction(int(amount * 100 + Fraction(1, 2)), 100)

    def check_revision(self, ingredient, top):
        """Adds an allergen to an ingredient that's in every recipe, and then kills the server."""
        decision = {"label_version": self.label(top)["version"], "verdict": "approved"}
        self.call(self.reviewer, "POST", f"/labels/{top}/decisions", decision)
        values = self.ingredients[ingredient]["per_100g"]
        values.update(fat=99.999999, carbohydrate=2.000001, sugars=1.999999, protein=2.999999)
        revision = {"per_100g": values, "allergens": ["sesame"]}
        preview = self.call(self.reviewer, "POST", f"/ingredients/{ingredient}/preview", revision)
        assert {label["id"] for label in preview["changed"]} == set(self.recipes)

        started = time.monotonic()
        self.call(self.supplier, "PUT", f"/ingredients/{ingredient}", revision)
        print(f"{len(self.recipes)} labels were reprinted in {time.monotonic() - started:.2f} s")
        self.kill()
        self.start()

        assert [it["allergens"] for it in self.pending_labels()] == [["sesame"]] * len(self.recipes)
        past = self.call(self.reviewer, "GET", f"/labels/{top}/decisions/1")
        assert past["label"]["allergens"] == [] and {it["version"] for it in past["ingredients"]} == {1}
        self.check_label(top)


def value_below(limit):
    return int(random.random() * limit * 1_000_000) / 1_000_000


def exact(number):
    return Fraction(str(number))


def wide(company):
    salt, *others = [company.add_ingredient(f"ingredient {i}") for i in range(500)]
    bases = [company.add_recipe([salt] + random.sample(others, 8)) for _ in range(500)]
    for count in (1_000, 3_500):
        bases = [company.add_recipe(random.sample(bases, 2) + random.sample(others, 6))
                 for _ in range(count)]
    company.check_revision(salt, bases[-1])


def deep(company):
    ingredients = [company.add_ingredient(f"ingredient {i}") for i in range(5)]
    top = company.add_recipe(ingredients)
    for level in range(1_000):
        top = company.add_recipe([top, ingredients[level % 5]])
    company.check_revision(ingredients[0], top)


def at_the_limit(company):
    """The longest labels, until recipes are refused. A supplier's revision still has to fit."""
    ingredients = [company.add_ingredient(f"{i:x<199}.") for i in range(100)]
    base = company.add_recipe(ingredients)
    company.check_revision(ingredients[0], company.fill(lambda: company.recipe([base])))


if __name__ == "__main__":
    random.seed(1)
    for scene in (wide, deep, at_the_limit):
        with Company() as company:
            company.set_up()
            scene(company)
