#!/usr/bin/env python3
"""Plans lifelike nights on the built server, and compares them with ordinary booking.

README.md's counts of nights are what this prints for NIGHTS=100.
"""
import os
import random

from server import Server

NIGHT = "/nights/2099-01-01"
NIGHTS = int(os.environ.get("NIGHTS", 10))

# How many times a bus may call at Market, and the minutes between those calls.
ROUTES_OF_12 = [(8, 50), (7, 60), (6, 70)]
ROUTES_OF_40 = [(10, 36), (10, 38), (10, 40)]

server = Server()


def clock(minutes_after_2230):
    hour, minute = divmod(22 * 60 + 30 + minutes_after_2230, 60)
    return f"{hour % 24:02}:{minute:02}"


def timetable(routes, spares):
    """Each route is its start, how many times it calls at Market, and the minutes between those."""
    buses, shift_ends = [], []
    for k, (start, count, gap) in enumerate(routes):
        market = [start + 15 + gap * n for n in range(count)]
        stops = [("Depot", start), *(("Market", at) for at in market), ("Depot", market[-1] + 15)]
        calls = [{"stop": stop, "at": clock(at)} for stop, at in stops]
        buses.append({"bus": f"N{k}", "driver": f"d{k}", "calls": calls})
        shift_ends.append({"driver": f"d{k}", "at": clock(market[-1] + 30)})
    return {
        "utc_offset_minutes": 0,
        "driving_limit_minutes": 240,
        "break_minutes": 30,
        "relief_stops": [{"stop": "Market", "walk_minutes": 5}],
        "spares": [{"driver": f"s{n}", "stop": "Market", "from": "23:30"} for n in range(spares)],
        "buses": buses,
        "shift_ends": shift_ends,
    }


def load(night, plan_ahead):
    return server.call("PUT", NIGHT, night | {"plan_ahead": plan_ahead})


def ask(driver, times):
    server.call("PUT", f"{NIGHT}/drivers/{driver}/breaks", {"times": times})
    return server.call("GET", NIGHT)


def minutes_over(overview):
    lists = overview["over_limit"], overview["past_shift"]
    return [sum(named["minutes_over"] for named in found) for found in lists]


def check_twelve_buses_with_requests():
    night = timetable([(5 * k, *ROUTES_OF_12[k % 3]) for k in range(12)], spares=3)
    assert minutes_over(load(night, False)) == [340, 65]
    assert minutes_over(load(night, True)) == [0, 0]
    for k in range(12):
        overview = ask(f"d{k}", [clock(150 + 10 * k)])
        assert overview["over_limit"] == overview["past_shift"] == overview["unbooked"] == []
    server.call("DELETE", NIGHT)


def check_that_a_plan_is_steady():
    night = timetable([(k, *ROUTES_OF_40[k % 3]) for k in range(40)], spares=9)
    plan = load(night, True)
    assert load(night, True) == plan
    server.call("DELETE", NIGHT)
    assert load(night, True) == plan

    for k in range(4):
        ask(f"d{k}", [clock(100 + 10 * n + k) for n in range(24)])
    report = {"bus": "N5", "stop": "Market", "due": clock(20), "minutes_late": 12}
    plan = server.call("POST", f"{NIGHT}/late-reports", report)
    assert server.call("POST", f"{NIGHT}/late-reports", report) == plan
    server.call("DELETE", NIGHT)


def compare(buses, spares, routes):
    """Returns the share of random nights on which a plan has nobody over the limit or kept late."""
    rng = random.Random(buses)
    ordinary, planned = [], []
    for _ in range(NIGHTS):
        night = timetable([(rng.randrange(60), *rng.choice(routes)) for _ in range(buses)], spares)
        for plan_ahead, results in (False, ordinary), (True, planned):
            results.append(minutes_over(load(night, plan_ahead)))
            server.call("DELETE", NIGHT)
        assert planned[-1] <= ordinary[-1]

    for name, results in ("ordinary", ordinary), ("planned", planned):
        over, past = (sum(column) / NIGHTS for column in zip(*results))
        print(
            f"{buses} buses, {spares} spares, {name}: {results.count([0, 0])} of {NIGHTS} clear,",
            f"{over:.1f} minutes over the limit and {past:.1f} past shift ends on average",
        )
    return planned.count([0, 0]) / NIGHTS


with server:
    check_twelve_buses_with_requests()
    check_that_a_plan_is_steady()
    assert compare(12, 3, ROUTES_OF_12) >= 0.9
    compare(13, 3, ROUTES_OF_12)
    assert compare(40, 9, ROUTES_OF_40) >= 0.9

slowest = max(seconds for _, seconds in server.timings)
print(f"The slowest reply took {slowest:.2f} s")
assert slowest < 2
