#!/usr/bin/env python3
"""Runs the built server against what limits a supplier: the quotas, which a warning gets past, a
revoked token, and the setting for the daily limit."""
import json
import os
import socket
import subprocess
import sys
import tempfile

sys.dont_write_bytecode = True
from harness import ADMIN, UNITS, run


def quotas(company):
    """A supplier gets just 10,000 ingredients, and 10,000 versions of one."""
    salt, *_ = [company.add_ingredient(f"ingredient {i}") for i in range(10_000)]
    body = company.ingredients[salt]
    status, reply = company.send(company.supplier, "POST", "/ingredients", body)
    assert (status, reply["error"]) == (409, "quota"), (status, reply)
    impossible = {**body["per_100g"], "fat": 1, "saturated_fat": 90}
    assert company.send(company.supplier, "POST", "/ingredients", {**body, "per_100g": impossible})[0] == 400
    other = company.call(ADMIN, "POST", "/users", {"name": "Dairy", "role": "supplier"})["token"]
    company.call(other, "POST", "/ingredients", body)

    def revise(version):
        revision = {"per_100g": {**body["per_100g"], "sodium": 100 + version}, "allergens": []}
        return company.send(company.supplier, "PUT", f"/ingredients/{salt}", revision)

    for version in range(2, 10_001):
        assert revise(version)[1]["version"] == version
    status, reply = revise(10_001)
    assert (status, reply["error"]) == (409, "quota"), (status, reply)
    revision = {"per_100g": impossible, "allergens": []}
    assert company.send(company.supplier, "PUT", f"/ingredients/{salt}", revision)[0] == 400


def warning_past_the_last_version(company):
    """An ingredient that has had its 10,000 versions still takes a new allergen, and nothing else."""
    company.set_standards(step=1, serving_grams=100)

    def declared(sodium, *allergens):
        return {"per_100g": {**dict.fromkeys(UNITS, 0), "sodium": sodium}, "allergens": allergens}

    cocoa = company.add_ingredient("Cocoa", **declared(1, "milk"))

    def revise(*sent):
        status, reply = company.send(company.supplier, "PUT", f"/ingredients/{cocoa}", declared(*sent))
        if status == 200:
            return status, reply["version"]
        refusals.append(reply["message"])
        return status, reply["error"]

    refusals = []
    for version in range(2, 10_001):
        assert revise(version, "milk") == (200, version)
    bar = company.add_recipe([cocoa], cooked=1)
    company.approve(bar)

    assert revise(7, "milk") == (409, "quota")
    assert revise(10_000, "peanuts") == (409, "quota")
    assert revise(10_000, "milk") == (200, 10_000)
    company.call(company.reviewer, "POST", f"/ingredients/{cocoa}/preview", declared(7, "milk"))
    assert company.label(bar)["status"] == "approved"

    assert revise(7, "milk", "peanuts") == (200, 10_001)
    reopened = company.label(bar)
    assert reopened["status"] == "pending"
    assert reopened["label"]["allergens"] == ["milk", "peanuts"]
    assert reopened["label"]["nutrients"]["sodium"] == "7 mg"
    assert revise(7, "milk") == (409, "quota")
    assert all("adds allergens and removes none would be taken" in it for it in refusals), refusals


def revoked_meanwhile(company):
    """A token is revoked after its request was let in, and before that request's body arrives."""
    salt = company.add_ingredient("salt")
    path = f"/ingredients/{salt}"
    user = company.call(company.reviewer, "GET", path)["supplier"]
    body = json.dumps({"per_100g": company.ingredients[salt]["per_100g"], "allergens": ["soy"]})
    with socket.create_connection(("127.0.0.1", int(os.environ["PORT"])), timeout=120) as late:
        late.sendall((f"PUT {path} HTTP/1.1\r\nhost: 127.0.0.1\r\nexpect: 100-continue\r\n"
                      f"authorization: Bearer {company.supplier}\r\nconnection: close\r\n"
                      f"content-type: application/json\r\ncontent-length: {len(body)}\r\n\r\n").encode())
        replies = late.makefile("rb")
        assert replies.readline().startswith(b"HTTP/1.1 100")
        company.call(ADMIN, "POST", f"/users/{user}/token", {})
        late.sendall(body.encode())
        reply = replies.read()

    assert b"HTTP/1.1 401" in reply and b"token_revoked" in reply, reply
    assert company.call(company.reviewer, "GET", path)["version"] == 1


def bad_daily_limit(value):
    """The start is stopped before the data is touched."""
    with tempfile.TemporaryDirectory() as data:
        env = {**os.environ, "ADMIN_TOKENS": f"root:{ADMIN}", "DATA": data, "REVISIONS_PER_DAY": value}
        ended = subprocess.run([os.environ["PROGRAM"]], env=env, capture_output=True, timeout=60)
        assert ended.returncode == 2 and b"REVISIONS_PER_DAY" in ended.stderr, ended
        assert os.listdir(data) == []


for value in ("0", "10001", "ten", "-1", "1.5", "", " "):
    bad_daily_limit(value)

run(quotas, warning_past_the_last_version, revoked_meanwhile, REVISIONS_PER_DAY="10000")
