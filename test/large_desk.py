#!/usr/bin/env python3
"""Fills the built server with a whole cookbook, and reads every screen's data.

Two recipes are the largest that's allowed, and have been tested 200 times. Another is the hardest to
adjust. It prints how long each query takes.
"""
import json
import os
import subprocess
import time
import urllib.request

URL = os.environ["URL"]
ADMIN = {"email": "admin@example.com", "password": "a-password"}
browser = urllib.request.build_opener(urllib.request.HTTPCookieProcessor())


def call(path, **arguments):
    body = json.dumps(arguments).encode()
    request = urllib.request.Request(f"{URL}/_calls/{path}", body, {"content-type": "application/json"})
    with browser.open(request, timeout=60) as reply:
        return json.load(reply)


def timed(path, **arguments):
    began = time.monotonic()
    answer = call(path, **arguments)
    print(f"{path}: {time.monotonic() - began:.3f} s")
    return answer


def sign_in():
    for _ in range(300):
        try:
            return call("account/sign_in", **ADMIN)
        except urllib.error.URLError:
            time.sleep(0.1)
    raise SystemExit("the server didn't start")


def add_recipe(ingredients, ratios, yields, prose):
    recipe = {
        "title": "Bread", "makes": 12, "singular": "roll", "plural": "rolls", "headnote": prose, "method": prose,
        "ingredients": [
            {"id": n, "name": f"Épice {n}", "grams": 7 + 13 * n, "unit": "cup", "grams_per_unit": 100 + n}
            for n in range(ingredients)
        ],
        "ratios": [{"id": n, "first": [n], "second": [n + 1], "tolerance": 2} for n in range(ratios)],
    }
    recipe_id = call("recipes/add", recipe=recipe)
    for makes in yields:
        call("offers/add_yield", id=recipe_id, makes=makes)
    return recipe_id


def cook(recipe_id, makes, measure, outcome, notes):
    card = call("inspection/get", id=recipe_id, makes=makes, measure=measure)["card"]
    trial = call("trials/start", recipe_id=recipe_id, seen=card)
    call("trials/report", id=trial, outcome=outcome, notes=notes)


def check():
    sign_in()
    for _ in range(150):
        ordinary = add_recipe(12, 3, [18], "Stir it. " * 100)
        for makes in [6, 12, 24]:
            cook(ordinary, makes, "cups", "worked", "Good.")

    prose = "é" * 8000
    largest = add_recipe(40, 12, [1, 2, 3, 4, 5, 7, 8, 9, 500], prose)
    for n in range(200):
        cook(largest, 1 + n % 9, "cups", "failed" if n < 20 else "worked", prose)

    assert len(timed("cookbook/contents")) == 151
    assert len(timed("cookbook/recipe", id=largest)["editions"]) >= 9
    assert len(timed("desk/list")["recipes"]) == 151
    assert len(timed("desk/board", id=largest)["rows"]) == 12
    assert len(timed("inspection/get", id=largest, measure="cups")["amounts"]) == 40
    assert len(timed("logbook/of_recipe", id=largest)) == 200
    assert len(timed("kitchen/get")["own"]) == 650

    # With this edit no version has amounts that were cooked, so each is compared with every test.
    cook(largest, 500, "grams", "failed", prose)
    draft = call("recipes/own", id=largest) | {"headnote": "", "method": ""}
    for ingredient in draft["ingredients"]:
        ingredient["grams"] = round(1.1 * float(ingredient["grams"]), 1)
    rows = timed("preview/get", id=largest, draft=draft)["rows"]
    assert {row[measure]["status"] for row in rows for measure in ["grams", "cups"]} == {"needs_test"}


def adjust(recipe_id, makes, measure, added, send=call):
    """Gives each line its rounded amount, and `added(n)` pieces more."""
    card = call("inspection/get", id=recipe_id, makes=makes, measure=measure)["card"]
    rounded = [line.get("adjusted_from") or line["amount"] for line in card["lines"]]
    amounts = [{"counted": amount["counted"] + added(n)} for n, amount in enumerate(rounded)]
    status = send("adjusting/forecast", id=recipe_id, version=card["version"], amounts=amounts)["status"]
    send("adjusting/save", id=recipe_id, seen=card, amounts=amounts)
    return status


def check_adjustments():
    """All 40 ingredients are pieces in every ratio, and at 500 each has millions of small adjustments."""
    recipe = {
        "title": "Sprinkles", "makes": 1, "singular": "tub", "plural": "tubs",
        "ingredients": [
            {"id": n, "name": f"Épice {n}", "grams": 20000, "unit": "piece", "grams_per_unit": 0.1}
            for n in range(40)
        ],
        "ratios": [
            {"id": n, "first": list(range(n + 1)), "second": list(range(n + 1, 40)), "tolerance": 20}
            for n in range(12)
        ],
    }
    recipe_id = call("recipes/add", recipe=recipe)
    for makes in [*range(3, 12), 500]:
        call("offers/add_yield", id=recipe_id, makes=makes)
    for test in range(50):
        adjust(recipe_id, 1, "grams", lambda n: 39000 + test if n == 0 else -10000)
        cook(recipe_id, 1, "grams", "worked", "")

    suggested = timed("inspection/get", id=recipe_id, makes=500, measure="grams")["suggested"]
    assert (suggested["name"], suggested["status"]) == ("Épice 0", "covered")
    assert adjust(recipe_id, 500, "grams", lambda n: 20_000_000 if n == 0 else -1, timed) == "covered"
    for makes in range(2, 12):
        for measure in ["grams", "cups"]:
            adjust(recipe_id, makes, measure, lambda n: 1)

    assert len(timed("desk/board", id=recipe_id)["rows"]) == 12
    assert len(timed("logbook/of_recipe", id=recipe_id)) == 50
    assert sum(it["releases"] for it in timed("kitchen/get")["wanted"] if it["recipe_id"] == recipe_id) == 22
    assert len(timed("preview/get", id=recipe_id, draft=recipe | {"makes": 2})["unadjusted"]) == 22
    timed("offers/remove_yield", id=recipe_id, makes=11, may_lose_adjustments=True)
    assert len(timed("cookbook/recipe", id=recipe_id)["editions"]) == 2


def check_pins():
    """One failed edit pins 100 successes, and each has to look past 99 later failures to find it."""
    recipe_id = add_recipe(40, 12, [1, 2, 3, 4, 5, 7, 8, 9, 500], "")
    written = call("recipes/own", id=recipe_id)
    edited = json.loads(json.dumps(written))
    edited["ingredients"][12]["grams"] = 164
    for _ in range(100):
        cook(recipe_id, 12, "grams", "worked", "")
    call("recipes/update", id=recipe_id, change={"was": written, "now": edited})
    cook(recipe_id, 12, "grams", "failed", "")
    call("recipes/update", id=recipe_id, change={"was": edited, "now": written})
    for _ in range(99):
        cook(recipe_id, 1, "cups", "failed", "")

    assert len(timed("cookbook/recipe", id=recipe_id)["editions"]) > 1
    call("recipes/update", id=recipe_id, change={"was": written, "now": edited})
    rows = timed("desk/board", id=recipe_id)["rows"]
    assert {row[measure]["status"] for row in rows for measure in ["grams", "cups"]} == {"needs_test", "failed"}
    reason = timed("inspection/get", id=recipe_id, makes=24, measure="grams")["reason"]
    assert "failed, with other grams per serving" in reason
    assert len(timed("logbook/of_recipe", id=recipe_id)) == 200
    timed("kitchen/get")


settings = {"ADMIN_EMAIL": ADMIN["email"], "ADMIN_PASSWORD": ADMIN["password"]}
with open("server.log", "w") as log:
    server = subprocess.Popen([os.environ["PROGRAM"]], env=os.environ | settings, stderr=log)
    try:
        check()
        check_adjustments()
        check_pins()
    finally:
        server.terminate()
        server.wait()
