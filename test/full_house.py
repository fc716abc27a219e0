#!/usr/bin/env python3
"""Starts the built server with no data, and fills a household to its limits."""
import http.cookiejar
import json
import os
import re
import subprocess
import time
import urllib.error
import urllib.request
import uuid

URL = os.environ["URL"].rstrip("/")
browser = urllib.request.build_opener(
    urllib.request.ProxyHandler({}), urllib.request.HTTPCookieProcessor(http.cookiejar.CookieJar())
)


def call(export, **arguments):
    """Returns the export's result, or its refusal."""
    headers = {"Content-Type": "application/json", "Idempotency-Key": str(uuid.uuid4()), "Origin": URL}
    request = urllib.request.Request(f"{URL}/_calls/{export}", json.dumps(arguments).encode(), headers)
    try:
        reply = browser.open(request, timeout=30)
    except urllib.error.HTTPError as refusal:
        reply = refusal
    return json.loads(reply.read() or "null")


def wait_for(find):
    for _ in range(300):
        try:
            if found := find():
                return found
        except OSError:
            pass  # The server isn't listening yet.
        time.sleep(0.1)
    raise TimeoutError(open("server.log").read())


def join():
    details = {"name": "Ann", "email": "ann@example.com", "password": "a long password"}
    call("account/join", code=None, **details)
    mail = wait_for(lambda: re.search(r"mail: +(\w+-\w+-\w+)\n", open("server.log").read()))
    call("account/join", code=mail[1], **details)


def fill_household():
    home = call("households/create", settings={"name": "Ark", "time_zone": "Europe/London"})
    plan = {
        "allowance": 160,
        "mealtimes": [{"id": i, "name": f"Meal {i}", "time": f"{3 * i:02}:00"} for i in range(8)],
        "treat_kinds": [{"id": i, "name": f"Treat {i}", "worth": 32} for i in range(12)],
    }
    details = {"name": "Rex", "species": "dog", "instructions": "x" * 300, "plan": plan}
    pets = [call("pets/add", household_id=home, details=details) for _ in range(13)]
    assert "up to 12 pets" in pets.pop()["message"]

    # Some meal is open at any time of day, and the treats will cut it to nothing.
    today = call("board/today")[0]["pets"][0]["today"]
    meal = next(meal for meal in today["meals"] if meal["may_claim"])
    slot = {"pet_id": pets[0], "date": today["date"], "name": meal["name"]}
    refusal = call("meals/claim_meal", slot=slot)
    assert not refusal or "too late" in refusal["message"]  # The next meal may have just opened.

    logged = [call("treats/log", pet_id=pet, kind_id=0) for pet in pets for _ in range(100)]
    started = time.monotonic()
    [board] = call("board/today")
    print(f"A full household's board took {(time.monotonic() - started) * 1000:.0f} ms.")

    # Midnight may have passed while the treats were being logged.
    todays = sum(treat["date"] == board["date"] for treat in logged)
    assert sum(pet["today"]["totals"]["treats"] for pet in board["pets"]) == todays * 32

    if not refusal and logged[99]["date"] == slot["date"]:
        assert not call("meals/record_more", slot=slot, portion=meal["portion"])

    # Another full day has the largest of each meal that has opened, and all of it is left.
    started = time.monotonic()
    day = board["pets"][1]["today"]
    for i, meal in enumerate(day["meals"]):
        if not meal.get("suggestion"):
            continue
        slot = {"pet_id": pets[1], "date": day["date"], "name": meal["name"]}
        assert not call("meals/record", slot=slot, portion=160, given_at="00:00")
        card = call("board/today")[0]["pets"][1]
        shown = card["today"] if card["today"]["date"] == day["date"] else card["yesterday"]["logged"]
        bowl = shown["meals"][i]["phase"]["fed"]["bowl"]
        refusal = call("meals/note_leftovers", slot=slot, seen=bowl, amount=160)
        assert not refusal, refusal
    print(f"Recording a full day's meals and leftovers took {(time.monotonic() - started) * 1000:.0f} ms.")
    entries = call("history/fortnight", pet_id=pets[1], until=day["date"])["entries"]
    shown = entries[-1]["day"]["logged"]
    assert shown["totals"]["meals"] == 0 and shown["meals"][0]["portion"] == 160

    # Each is undone, though not by someone who hadn't seen its leftovers.
    started = time.monotonic()
    for meal in shown["meals"]:
        if "refused" not in meal["phase"]:
            continue
        slot = {"pet_id": pets[1], "date": day["date"], "name": meal["name"]}
        serving = meal["phase"]["refused"]
        stale = {"fed": {**serving, "bowl": {**serving["bowl"], "note": None}}}
        assert "has changed" in call("meals/reopen", slot=slot, seen=stale)["message"]
        refusal = call("meals/reopen", slot=slot, seen=meal["phase"])
        assert not refusal, refusal
    print(f"Undoing a full day's meals took {(time.monotonic() - started) * 1000:.0f} ms.")

    one_off = call("treats/record", pet_id=pets[1], given={"one_off": ["x" * 40, 32]}, when=None)
    assert "is full" in one_off.get("message", "") or one_off["date"] != logged[100]["date"], one_off

    # A third has every meal skipped, and each skip taken back that can be.
    started = time.monotonic()
    day = board["pets"][2]["today"]
    for export in ["meals/skip_meal", "meals/unskip_meal"]:
        for meal in day["meals"]:
            refusal = call(export, slot={"pet_id": pets[2], "date": day["date"], "name": meal["name"]})
            assert not refusal or re.search("are over|another day", refusal["message"]), refusal
        today = call("board/today")[0]["pets"][2]["today"]
        if today["date"] == day["date"]:
            assert today["totals"] == day["totals"]
            assert export != "meals/skip_meal" or all("skipped" in meal["phase"] for meal in today["meals"])
    print(f"Skipping a full day's meals and taking that back took {(time.monotonic() - started) * 1000:.0f} ms.")

    # Every row moves by an hour, and takes another's name.
    rows = [{"id": i, "name": f"Meal {7 - i}", "time": f"{3 * i + 1:02}:00"} for i in range(8)]
    edited = {**details, "plan": {**plan, "allowance": 16, "mealtimes": rows}}
    started = time.monotonic()
    saved = call("pets/update", id=pets[0], change={"was": details, "now": edited})
    print(f"Changing a full day's plan took {(time.monotonic() - started) * 1000:.0f} ms.")
    assert saved.get("plan", {}).get("allowance") == 16, saved


os.environ["SMTP"] = "log"  # The code to join is then printed.
with open("server.log", "w") as log:
    server = subprocess.Popen([os.environ["PROGRAM"]], stdout=log, stderr=log)
try:
    wait_for(lambda: browser.open(f"{URL}/healthz", timeout=5))
    join()
    fill_household()
finally:
    server.terminate()
    server.wait()
