"""What the scripts here and in slow/ share. It has no #! line, so it isn't run as a test."""
import http.client
import json
import os
import random
import subprocess
import tempfile
import time
from fractions import Fraction

UNITS = {"energy": "kcal", "fat": "g", "saturated_fat": "g", "trans_fat": "g", "cholesterol": "mg",
         "sodium": "mg", "carbohydrate": "g", "fiber": "g", "sugars": "g", "protein": "g"}
ADMIN = "an-admin-token-for-scripts"
SERVING_GRAMS = 30


class Company:
    """A server, and a copy of what was sent to it."""

    def __init__(self, **settings):
        self.settings = settings

    def __enter__(self):
        self.folder = tempfile.TemporaryDirectory()
        self.ingredients, self.recipes = {}, {}
        self.start()
        return self

    def __exit__(self, *_):
        self.kill()
        self.folder.cleanup()

    def start(self):
        env = {**os.environ, "ADMIN_TOKENS": f"root:{ADMIN}", "DATA": self.folder.name, **self.settings}
        self.server = subprocess.Popen([os.environ["PROGRAM"]], env=env, stdout=subprocess.PIPE,
                                       stderr=subprocess.DEVNULL)
        assert self.server.stdout.readline(), "the server didn't start"
        self.connection = http.client.HTTPConnection("127.0.0.1", int(os.environ["PORT"]), timeout=120)

    def kill(self):
        self.connection.close()
        self.server.kill()
        self.server.wait()

    def send(self, token, method, path, body=None):
        headers = {"authorization": f"Bearer {token}", "content-type": "application/json"}
        self.connection.request(method, path, None if body is None else json.dumps(body), headers)
        response = self.connection.getresponse()
        return response.status, json.loads(response.read())

    def call(self, *request):
        status, reply = self.send(*request)
        assert status in (200, 201), (status, reply)
        return reply

    def set_up(self):
        self.supplier, self.formulator, self.reviewer = (
            self.call(ADMIN, "POST", "/users", {"name": role, "role": role})["token"]
            for role in ("supplier", "formulator", "reviewer"))
        self.set_standards(step=0.01, serving_grams=SERVING_GRAMS)

    def set_standards(self, step, serving_grams):
        table = {"bands": [{"from": 0, "step": step}]}
        self.call(ADMIN, "PUT", "/rounding-tables", dict.fromkeys(UNITS, table))
        self.call(ADMIN, "PUT", "/serving-sizes/bar", {"description": "1 bar", "grams": serving_grams})

    def add_ingredient(self, name, **more):
        values = {nutrient: value_below(35) for nutrient in UNITS}
        values.update(saturated_fat=value_below(values["fat"] / 2), trans_fat=value_below(values["fat"] / 2),
                      sugars=value_below(values["carbohydrate"]))
        body = {"name": name, "per_100g": values, "allergens": [], **more}
        id = self.call(self.supplier, "POST", "/ingredients", body)["id"]
        self.ingredients[id] = body
        return id

    def recipe(self, ids, grams=None, cooked=None):
        """A recipe's body. Each line's grams, and the yield, are random unless they're given."""
        lines = [{"kind": "recipe" if id in self.recipes else "ingredient", "id": id,
                  "grams": grams or random.randrange(100, 50_000) / 100} for id in ids]
        cooked = cooked or random.randrange(950, 1001) / 1000
        return {"name": "Bar", "serving_size": "bar", "yield": cooked, "lines": lines}

    def in_brackets(self, ids, **options):
        body = self.recipe(ids, **options)
        return {**body, "lines": [{**line, "brackets": True} for line in body["lines"]]}

    def doubled(self):
        """The newest recipe, both flattened and in brackets, which makes a label twice as long."""
        body = self.in_brackets([self.newest_recipe()])
        return {**body, "lines": body["lines"] + self.recipe([self.newest_recipe()])["lines"]}

    def newest_recipe(self):
        return next(reversed(self.recipes))

    def post_recipe(self, body):
        id = self.call(self.formulator, "POST", "/recipes", body)["id"]
        self.recipes[id] = body
        return id

    def add_recipe(self, ids, **options):
        return self.post_recipe(self.recipe(ids, **options))

    def fill(self, next_recipe, tries=100_000):
        """Adds recipes until the workload limit refuses one, and returns the last that was taken."""
        for _ in range(tries):
            body = next_recipe()
            status, reply = self.send(self.formulator, "POST", "/recipes", body)
            if status != 201:
                break
            self.recipes[reply["id"]] = body

        assert status == 409 and "too many recipes" in reply["message"], (status, reply)
        return self.newest_recipe()

    def rename(self, id, name):
        status, reply = self.send(self.formulator, "PUT", f"/ingredients/{id}/name", {"name": name})
        if status == 200:
            self.ingredients[id]["name"] = name
        return status, reply

    def label(self, id):
        return self.call(self.reviewer, "GET", f"/labels/{id}")

    def approve(self, id):
        decision = {"label_version": self.label(id)["version"], "verdict": "approved"}
        self.call(self.reviewer, "POST", f"/labels/{id}/decisions", decision)

    def pending_labels(self):
        cursor = ""
        while cursor is not None:
            page = self.call(self.reviewer, "GET", f"/labels?status=pending&limit=200&from={cursor}")
            yield from (it["label"] for it in page["items"])
            cursor = page["next"]

    def check_label(self, id):
        """Takes a serving apart from the top down. A recipe is newer than those inside it."""
        grams = {id: Fraction(SERVING_GRAMS)}
        for recipe_id, recipe in reversed(self.recipes.items()):
            if recipe_id in grams:
                made = sum(exact(line["grams"]) for line in recipe["lines"]) * exact(recipe["yield"])
                batches = grams.pop(recipe_id) / made
                for line in recipe["lines"]:
                    grams[line["id"]] = grams.get(line["id"], 0) + batches * exact(line["grams"])

        label = self.label(id)["label"]
        used = [(weight, self.ingredients[it]) for it, weight in grams.items()]
        used.sort(key=lambda entry: (-entry[0], entry[1]["name"]))
        assert label["ingredients"] == [it["name"] for _, it in used]
        for nutrient, unit in UNITS.items():
            amount = sum(weight * exact(it["per_100g"][nutrient]) / 100 for weight, it in used)
            number, printed_unit = label["nutrients"][nutrient].split()
            assert printed_unit == unit
            assert Fraction(number) == Fraction(int(amount * 100 + Fraction(1, 2)), 100)

    def check_revision(self, ingredient, top):
        """Adds an allergen to an ingredient that's in every recipe, and then kills the server."""
        self.approve(top)
        values = self.ingredients[ingredient]["per_100g"]
        values.update(fat=99.999999, carbohydrate=2.000001, sugars=1.999999, protein=2.999999)
        revision = {"per_100g": values, "allergens": ["sesame"]}
        preview = self.call(self.reviewer, "POST", f"/ingredients/{ingredient}/preview", revision)
        assert {label["id"] for label in preview["changed"]} == set(self.recipes)

        started = time.monotonic()
        self.call(self.supplier, "PUT", f"/ingredients/{ingredient}", revision)
        print(f"{len(self.recipes)} labels were reprinted in {time.monotonic() - started:.2f} s")
        self.kill()
        self.start()

        assert [it["allergens"] for it in self.pending_labels()] == [["sesame"]] * len(self.recipes)
        past = self.call(self.reviewer, "GET", f"/labels/{top}/decisions/1")
        assert past["label"]["allergens"] == [] and {it["version"] for it in past["ingredients"]} == {1}
        self.check_label(top)


def run(*scenes, after_each=None, **settings):
    """Runs each scene on a new server, which has a user of each role and the company's standards."""
    random.seed(1)
    for scene in scenes:
        with Company(**settings) as company:
            company.set_up()
            scene(company)
            if after_each:
                after_each(company)


def value_below(limit):
    return int(random.random() * limit * 1_000_000) / 1_000_000


def exact(number):
    return Fraction(str(number))
