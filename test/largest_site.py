#!/usr/bin/env python3
"""Takes the largest site that's allowed through the built server, with 25 years of monthly floods.

The hours are counted again here, a minute at a time, and compared with the statement's. Times are
only compared with each other, so the checks hold on a slow machine too.
"""
import random
import time
import timeit
from datetime import datetime, timedelta

from served import PASSWORD, Person, issue_statement, joined, server

ROUTES, CROSSINGS_PER_ROUTE, CROSSINGS, FLOODS = 12, 20, 24, 300
MIDDLE_FLOOD = FLOODS // 2
FIRST_DAY = datetime(2000, 1, 1)


def record_floods(officer, crossing_id, floods, dice):
    """Returns the minutes in which the crossing was closed."""
    closed = set()
    for flood in floods:
        start = flood * 30 * 24 * 60 + dice.randrange(3000)
        end = start + dice.randrange(1, 300)
        times = [(FIRST_DAY + timedelta(minutes=it)).isoformat() for it in (start, end)]
        report = {"closed": times[0], "reopened": times[1]}
        officer.call("closures/record", crossing_id=crossing_id, report=report)
        closed.update(range(start, end))
    return closed


def seconds_for(person, export, **arguments):
    """Takes the fastest of several calls, so that a busy machine makes little difference."""
    return min(timeit.repeat(lambda: person.call(export, **arguments), number=1, repeat=10))


def days_of(flood):
    first = (FIRST_DAY + timedelta(days=flood * 30)).date()
    return {"first": str(first), "last": str(first + timedelta(days=2))}


def time_one_flood(client, site_id, request_id):
    """Times each query that counts hours, for days that only have the middle flood, or none."""
    code = client.call("statements/for_request", id=request_id)["document"]["code"]
    queries = {
        "confirming/by_code": {"code": code},
        "hours/between": {"id": site_id} | days_of(MIDDLE_FLOOD),
        "hours/of_site": {"id": site_id, "range": "past_month"},
        "request_lists/all": {"query": {}},
        "request_lists/of_site": {"id": site_id},
        "site_lists/mine": {},
        "statements/for_request": {"id": request_id},
    }
    return {export: seconds_for(client, export, **it) for export, it in queries.items()}


def check_dated_routes(officer, client, site_id, filing, blocked):
    """Gives each route 30 floods of use, overlapping the next, and leaves the first 10 with none."""
    in_use = [range((10 + 25 * i) * 30 + 1, (40 + 25 * i) * 30 + 1) for i in range(ROUTES)]
    dated = []
    for route, days in zip(filing["routes"], in_use):
        first, last = (str((FIRST_DAY + timedelta(days=days[i])).date()) for i in (0, -1))
        dated.append(route | {"dates": {"first": first, "last": last}})
    change = {"was": filing, "now": filing | {"routes": dated}}
    client.call("sites/update", id=site_id, change=change)

    def is_cut_off(minute):
        used = [closed for closed, days in zip(blocked, in_use) if minute // (24 * 60) in days]
        return used and all(minute in closed for closed in used)

    before, after = set.intersection(*blocked), set(filter(is_cut_off, set.union(*blocked)))
    version = officer.call("sites/one", id=site_id)["version"]
    began = time.monotonic()
    effect = officer.call("route_changes/effect", version=version)
    print(f"Working out what the dates would do took {time.monotonic() - began:.2f} s.")
    assert effect["added_minutes"] == len(after - before) > 0, effect["added_minutes"]
    assert effect["removed_minutes"] == len(before - after) > 0, effect["removed_minutes"]
    assert len(effect["flagged"]) == FLOODS + 2, len(effect["flagged"])

    officer.call("sites/approve", seen=version)
    days = {"first": dated[0]["dates"]["first"], "last": "2024-12-31"}
    request_id = issue_statement(officer, client, site_id, days)
    found = client.call("statements/for_request", id=request_id)["document"]["findings"]
    assert found["tally"]["minutes"] == len(after) and len(found["routes"]) == ROUTES


def check_longest_overrun(officer, colleague, site_id, crossing_ids):
    """Cuts the officer's own site off for all 25 years, and issues a statement for one flood."""
    closed, reopened = datetime(2000, 1, 1), datetime(2024, 12, 31, 6)
    for crossing_id in crossing_ids:
        report = {"closed": closed.isoformat(), "reopened": reopened.isoformat()}
        officer.call("closures/record", crossing_id=crossing_id, report=report)

    began = time.monotonic()
    request_id = issue_statement(colleague, officer, site_id, days_of(MIDDLE_FLOOD))
    print(f"Reviewing and issuing 3 days of a 25-year period took {time.monotonic() - began:.2f} s.")
    document = officer.call("statements/for_request", id=request_id)["document"]
    confirmed = Person().call("confirming/by_code", code=document["code"])
    start, end = ((it - datetime(1970, 1, 1)) // timedelta(minutes=1) for it in (closed, reopened))
    assert document["overrun"] == confirmed["overrun"] == {"from": start, "until": end}, confirmed
    assert confirmed["tally"]["minutes"] == 3 * 24 * 60, confirmed
    assert not confirmed["warnings"]

    # One more minute, 12 years after its days, flags it.
    later = {"closed": reopened.isoformat(), "reopened": reopened.replace(minute=1).isoformat()}
    for crossing_id in crossing_ids:
        officer.call("closures/record", crossing_id=crossing_id, report=later)
    assert Person().call("confirming/by_code", code=document["code"])["warnings"] == ["overrun"]
    listed = officer.call("request_lists/of_site", id=site_id)
    assert [it["id"] for it in listed if "overrun" in it["warnings"]] == [request_id]
    checking = seconds_for(officer, "confirming/by_code", code=document["code"])
    print(f"Checking its lines again took {checking:.2f} s.")


def check_largest_site(log):
    officer, client, dice = Person(), joined(log), random.Random(1)
    officer.call("account/sign_in", email="admin@example.com", password=PASSWORD)
    closed = {}
    for number in range(CROSSINGS):
        details = {"name": f"Ford {number}", "wadi": "Wadi Far", "wilayat": "Rustaq"}
        crossing_id = officer.call("crossings/add", details=details)
        closed[crossing_id] = record_floods(officer, crossing_id, [MIDDLE_FLOOD], dice)

    routes = [dice.sample(list(closed), CROSSINGS_PER_ROUTE) for _ in range(ROUTES)]
    listed = [{"id": i, "name": "Road", "crossing_ids": ids} for i, ids in enumerate(routes)]
    site_id = client.call("sites/add", filing={"name": "Farm", "place": "Amq", "routes": listed})
    officer.call("sites/approve", seen=officer.call("sites/one", id=site_id)["version"])

    # A few days' hours take no longer to count when the log has years before and after them.
    middle_id = issue_statement(officer, client, site_id, days_of(MIDDLE_FLOOD))
    alone = time_one_flood(client, site_id, middle_id)
    other_floods = [it for it in range(FLOODS) if it != MIDDLE_FLOOD]
    for crossing_id in closed:
        closed[crossing_id] |= record_floods(officer, crossing_id, other_floods, dice)
    for export, seconds in time_one_flood(client, site_id, middle_id).items():
        assert seconds < 5 * alone[export], f"{export} got {seconds / alone[export]:.0f} times slower"

    began = time.monotonic()
    everything = {"first": "2000-01-01", "last": "2024-12-31"}
    request_id = issue_statement(officer, client, site_id, everything)
    tally = client.call("statements/for_request", id=request_id)["document"]["findings"]["tally"]
    print(f"Reviewing, issuing and reading the statement took {time.monotonic() - began:.2f} s.")

    blocked = [set().union(*(closed[it] for it in route)) for route in routes]
    assert tally["minutes"] == len(set.intersection(*blocked)) > 0, tally["minutes"]

    # A statement for each flood has the same closures in all as the one for everything.
    for flood in range(FLOODS):
        issue_statement(officer, client, site_id, days_of(flood))
    whole = seconds_for(client, "statements/for_request", id=request_id)
    listing = seconds_for(client, "request_lists/of_site", id=site_id)
    print(f"Listing {FLOODS + 1} statements took {listing:.2f} s.")
    assert listing < 10 * whole, f"listing took {listing:.2f} s, and reading them {whole:.2f} s"

    filing = client.call("sites/one", id=site_id)["filing"]
    check_dated_routes(officer, client, site_id, filing, blocked)

    # The officer who recorded all of those closures asks for a statement, and the client, who is
    # made an officer, is warned of each one.
    colleague, colleague_id = client, client.call("sites/one", id=site_id)["client_id"]
    officer.call("people/set_role", id=colleague_id, role="officer")
    yard_id = officer.call("sites/add", filing={"name": "Yard", "place": "Amq", "routes": listed})
    colleague.call("sites/approve", seen=colleague.call("sites/one", id=yard_id)["version"])
    own_id = officer.call("requests/make", site_id=yard_id, wanted=everything | {"purpose": "Hay"})
    began = time.monotonic()
    shown = colleague.call("requests/one", id=own_id)
    colleague.call("statements/issue", id=own_id, seen=shown["basis_digest"])
    print(f"Reviewing and issuing an officer's own took {time.monotonic() - began:.2f} s.")
    starts = [it["span"]["start"] for it in shown["basis"]["own_closures"]]
    assert len(starts) == len(set().union(*routes)) * FLOODS and starts == sorted(starts)

    check_longest_overrun(officer, colleague, yard_id, set().union(*routes))


with server() as log:
    check_largest_site(log)
