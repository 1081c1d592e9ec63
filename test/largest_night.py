#!/usr/bin/env python3
"""Runs the largest timetable through the built server, and kills it to see that the night is kept.

The limit and the break are one minute each, so nearly every call has a takeover.
"""
from server import Server, encode

NIGHT = "/nights/2099-01-01"
PAST_NIGHT = "/nights/2001-01-01"
MAX_BODY = 2_000_000
TERMS = {"stop": "M", "from": "13:00"}


def largest_timetable():
    times = [f"{(12 + minute // 60) % 24:02}:{minute % 60:02}" for minute in range(1440)]
    calls = [{"stop": "M", "at": at} for at in times]
    return {
        "utc_offset_minutes": 0,
        "driving_limit_minutes": 1,
        "break_minutes": 1,
        "relief_stops": [{"stop": "M", "walk_minutes": 0}],
        "buses": [{"bus": f"N{n}", "driver": f"d{n}", "calls": calls} for n in range(52)],
        "spares": [{"driver": f"s{n}", "stop": "M", "from": "12:00"} for n in range(500)],
    }


timetable = largest_timetable()
assert 0.98 * MAX_BODY < len(encode(timetable)) <= MAX_BODY

with Server() as server:
    loaded = server.call("PUT", NIGHT, timetable)
    assert loaded["over_limit"] == []
    assert sum(len(chain["takeovers"]) for chain in loaded["chains"]) == 52 * 1438
    assert server.call("PUT", NIGHT, timetable) == loaded

    server.call("PUT", f"{NIGHT}/drivers/d0/breaks", {"times": [f"{h:02}:30" for h in range(24)]})
    report = {"bus": "N0", "stop": "M", "due": "01:00", "minutes_late": 1440}
    rebooked = server.call("POST", f"{NIGHT}/late-reports", report)
    [overrun] = rebooked["over_limit"]
    assert overrun["minutes_over"] == 1440

    assert len(server.call("DELETE", f"{NIGHT}/spares/s0")["chains"]) == 499
    rebooked = server.call("PUT", f"{NIGHT}/spares/tia", TERMS)
    assert rebooked["chains"][499]["takeovers"][0]["at"] >= TERMS["from"]
    [overrun] = rebooked["over_limit"]

    server.call("PUT", PAST_NIGHT, timetable)
    server.call("PUT", f"{PAST_NIGHT}/spares/s499", TERMS)
    sighting = {"bus": "N0", "stop": "M", "due": "11:58", "minutes_late": 25}
    server.call("POST", f"{PAST_NIGHT}/late-reports", sighting)

    server.kill()
    server.start()
    assert server.call("GET", NIGHT) == rebooked
    card = server.call("GET", f"{NIGHT}/drivers/{overrun['driver']}/card")
    assert card["over_limit"] == [overrun]

    old_news = sighting | {"due": "12:00", "minutes_late": 5}
    [n0, *_] = server.call("POST", f"{PAST_NIGHT}/late-reports", old_news)["buses"]
    assert n0["minutes_late"] == 25 and n0["drivers"][0]["from"] == "12:05"

    # Planned ahead, with half of the spares going home early.
    shift_ends = [{"driver": f"s{n}", "at": "02:00"} for n in range(250)]
    planned = timetable | {"plan_ahead": True, "shift_ends": shift_ends}
    assert len(encode(planned)) <= MAX_BODY
    plan = server.call("PUT", NIGHT, planned)
    assert plan["over_limit"] == []
    server.call("PUT", f"{NIGHT}/drivers/d1/breaks", {"times": []})
    assert server.call("PUT", NIGHT, planned) == plan
    server.call("PUT", f"{NIGHT}/drivers/d1/breaks", {"times": [f"{h:02}:30" for h in range(24)]})
    [overrun] = server.call("POST", f"{NIGHT}/late-reports", report)["over_limit"]
    assert overrun["minutes_over"] == 1440
    assert len(server.call("DELETE", f"{NIGHT}/spares/s0")["chains"]) == 499
    assert len(server.call("PUT", f"{NIGHT}/spares/tia", TERMS)["chains"]) == 500

    assert server.stop() == 0

for call, seconds in server.timings:
    print(f"{call}: {seconds:.2f} s")
