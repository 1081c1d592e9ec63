#!/usr/bin/env python3
"""Runs the largest timetable through the built server, and kills it to see that the night is kept.

The limit and the break are one minute each, so nearly every call has a takeover.
"""
import json
import os
import subprocess
import time
import urllib.request

NIGHT = "/nights/2099-01-01"
PAST_NIGHT = "/nights/2001-01-01"
MAX_BODY = 2_000_000
TERMS = {"stop": "M", "from": "13:00"}
LOGIN = {"name": "sue", "password": "a long password"}


def start():
    settings = {"SUPERVISOR_NAME": LOGIN["name"], "SUPERVISOR_PASSWORD": LOGIN["password"]}
    process = subprocess.Popen(
        [os.environ["PROGRAM"]], env=os.environ | settings, stdout=subprocess.PIPE
    )
    assert process.stdout.readline(), "the server didn't start"
    return process


def encode(body):
    return json.dumps(body, separators=(",", ":")).encode()


def call(token, method, path, body=None):
    request = urllib.request.Request(os.environ["URL"] + path, body and encode(body), method=method)
    request.add_header("Content-Type", "application/json")
    if token:
        request.add_header("Authorization", f"Bearer {token}")
    began = time.monotonic()
    with urllib.request.urlopen(request, timeout=60) as response:
        print(f"{method} {path}: {time.monotonic() - began:.2f} s")
        return json.load(response)


def largest_timetable():
    times = [f"{(12 + minute // 60) % 24:02}:{minute % 60:02}" for minute in range(1440)]
    calls = [{"stop": "M", "at": at} for at in times]
    return {
        "utc_offset_minutes": 0,
        "driving_limit_minutes": 1,
        "break_minutes": 1,
        "relief_stops": [{"stop": "M", "walk_minutes": 0}],
        "buses": [{"bus": f"N{n}", "driver": f"d{n}", "calls": calls} for n in range(52)],
        "spares": [{"driver": f"s{n}", "stop": "M", "from": "12:00"} for n in range(500)],
    }


timetable = largest_timetable()
assert 0.98 * MAX_BODY < len(encode(timetable)) <= MAX_BODY

server = start()
try:
    sue = call(None, "POST", "/login", LOGIN)["token"]
    loaded = call(sue, "PUT", NIGHT, timetable)
    assert loaded["over_limit"] == []
    assert sum(len(chain["takeovers"]) for chain in loaded["chains"]) == 52 * 1438
    assert call(sue, "PUT", NIGHT, timetable) == loaded

    call(sue, "PUT", f"{NIGHT}/drivers/d0/breaks", {"times": [f"{h:02}:30" for h in range(24)]})
    report = {"bus": "N0", "stop": "M", "due": "01:00", "minutes_late": 1440}
    rebooked = call(sue, "POST", f"{NIGHT}/late-reports", report)
    [overrun] = rebooked["over_limit"]
    assert overrun["minutes_over"] == 1440

    assert len(call(sue, "DELETE", f"{NIGHT}/spares/s0")["chains"]) == 499
    rebooked = call(sue, "PUT", f"{NIGHT}/spares/tia", TERMS)
    assert rebooked["chains"][499]["takeovers"][0]["at"] >= TERMS["from"]
    [overrun] = rebooked["over_limit"]

    call(sue, "PUT", PAST_NIGHT, timetable)
    call(sue, "PUT", f"{PAST_NIGHT}/spares/s499", TERMS)
    sighting = {"bus": "N0", "stop": "M", "due": "11:58", "minutes_late": 25}
    call(sue, "POST", f"{PAST_NIGHT}/late-reports", sighting)

    server.kill()
    server.wait()
    server = start()
    assert call(sue, "GET", NIGHT) == rebooked
    assert call(sue, "GET", f"{NIGHT}/drivers/{overrun['driver']}/card")["over_limit"] == [overrun]

    old_news = sighting | {"due": "12:00", "minutes_late": 5}
    [n0, *_] = call(sue, "POST", f"{PAST_NIGHT}/late-reports", old_news)["buses"]
    assert n0["minutes_late"] == 25 and n0["drivers"][0]["from"] == "12:05"

    # Planned ahead, with half of the spares going home early.
    shift_ends = [{"driver": f"s{n}", "at": "02:00"} for n in range(250)]
    planned = timetable | {"plan_ahead": True, "shift_ends": shift_ends}
    assert len(encode(planned)) <= MAX_BODY
    plan = call(sue, "PUT", NIGHT, planned)
    assert plan["over_limit"] == []
    call(sue, "PUT", f"{NIGHT}/drivers/d1/breaks", {"times": []})
    assert call(sue, "PUT", NIGHT, planned) == plan
    call(sue, "PUT", f"{NIGHT}/drivers/d1/breaks", {"times": [f"{h:02}:30" for h in range(24)]})
    [overrun] = call(sue, "POST", f"{NIGHT}/late-reports", report)["over_limit"]
    assert overrun["minutes_over"] == 1440
    assert len(call(sue, "DELETE", f"{NIGHT}/spares/s0")["chains"]) == 499
    assert len(call(sue, "PUT", f"{NIGHT}/spares/tia", TERMS)["chains"]) == 500

    server.terminate()
    assert server.wait(timeout=30) == 0
finally:
    server.kill()
