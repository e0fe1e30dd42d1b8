#!/usr/bin/env python3
"""Runs the built server on a large office, and on the largest chain that the quotas allow.

CASES sets the size of the office. Bulk rows go in through psql, and the server derives the deadlines.
"""
import json, os, subprocess, time, urllib.error, urllib.request
from concurrent.futures import ThreadPoolExecutor

CASES = int(os.environ.get("CASES", 5000))
TOKEN = "a-token-for-this-script-only"


def call(method, path, body=None, status=(200, 201)):
    request = urllib.request.Request(
        os.environ["URL"] + path,
        method=method,
        data=None if body is None else json.dumps(body).encode(),
        headers={"authorization": "Bearer " + TOKEN, "content-type": "application/json"},
    )
    try:
        reply = urllib.request.urlopen(request)
    except urllib.error.HTTPError as refusal:
        reply = refusal
    text = reply.read()
    assert reply.status in status, (method, path, reply.status, text)
    return json.loads(text)


def timed(label, *request):
    began = time.monotonic()
    reply = call(*request)
    print(f"{time.monotonic() - began:7.2f} s  {label}", flush=True)
    return reply


def sql(statement):
    subprocess.run(["psql", "-qX", "-v", "ON_ERROR_STOP=1", "-c", statement, os.environ["DATABASE_URL"]], check=True)


def add_office(name, attorney, cases, notices_each, date):
    office = call("POST", "/offices", {"name": name, "weekend": ["saturday", "sunday"]})["id"]
    for code, category in [("action", "notice"), ("response", "filing")]:
        call("POST", f"/offices/{office}/event-kinds", {"code": code, "category": category})
    sql(f"""
        insert into patent_case (office_id, reference, title, opened_on, attorney_id)
          select {office}, '{name}-' || n, 'Teapot', '2026-01-05', {attorney} from generate_series(1, {cases}) n;
        insert into event (office_id, case_id, kind, date, recorded_by)
          select {office}, id, 'action', '{date}', 1 from patent_case, generate_series(1, {notices_each})
          where office_id = {office};
        analyze patent_case, event""")
    return office


def version(transition, months, effective_on="2027-01-01"):
    period = {"count": months, "unit": "months"}
    return {"effective_on": effective_on, "transition": transition, "citation": "Order", "period": period, "extension": period}


def rule(code, follows, first_version):
    trigger = {"type": "event", "kind": "action"}
    if follows:
        trigger = {"type": "deadline", "rule": follows, "anchor": "last_extendable_date"}
    return {"code": code, "title": code, "trigger": trigger, "met_by": "response", "first_version": first_version}


def large_office(attorney):
    office, events = add_office("large", attorney, CASES, 2, "2026-12-01"), 2 * CASES
    first = timed(f"a rule for {events} events", "POST", f"/offices/{office}/rules", rule("respond", None, version("pending", 3)))
    assert first["revised"] == events
    timed("a rule that follows it", "POST", f"/offices/{office}/rules", rule("revive", "respond", version("pending", 2)))

    # Clerks go on recording while the rule changes, and none of their notices is left behind.
    notice = {"kind": "action", "date": "2026-12-01"}
    with ThreadPoolExecutor(9) as pool:
        recorded = [pool.submit(call, "POST", f"/cases/{n}/events", notice) for n in range(1, 9)]
        change = pool.submit(timed, "a shorter version", "POST", f"/rules/{first['id']}/versions", version("pending", 2))
        recorded += [pool.submit(call, "POST", f"/cases/{n}/events", notice) for n in range(9, 41)]
    assert change.result()["moved_earlier"] >= 2 * events and all(each.result()["revised"] == 2 for each in recorded)

    closure = {"first_day": "2027-12-24", "last_day": "2027-12-26", "reason": "Holidays"}
    assert timed("a closure that finds nothing stale", "POST", f"/offices/{office}/closures", closure)["revised"] == 0
    page = timed("a page of the worklist", "GET", f"/worklist?attorney_id={attorney}")
    assert len(page["items"]) == 100 and all(item["is_flagged"] and item["ordinary_on"] == "2027-02-01" for item in page["items"])
    assert timed("its flags alone", "GET", f"/worklist?attorney_id={attorney}&due_by=2026-01-01")["items"] == page["items"]
    timed("the next page", "GET", f"/worklist?after={page['next']}")
    timed("a case's deadlines", "GET", f"/cases/{CASES}/deadlines")
    timed("one more notice", "POST", f"/cases/{CASES}/events", notice)

    # Most of a real docket's deadlines are met.
    sql(f"""
        insert into event (office_id, case_id, kind, date, responds_to, recorded_by)
          select office_id, case_id, 'response', '2027-01-04', id, 1 from event where office_id = {office};
        analyze event, deadline""")
    met = timed("all of them met", "PUT", f"/offices/{office}/weekend", {"weekend": []})
    assert met["revised"] == 2 * (events + len(recorded) + 1)
    assert timed("a filing made void", "POST", f"/events/{events + len(recorded) + 2}/void", {"reason": "Wrong case"})["revised"] == 2


def retiring_office(attorney):
    """An allowance ends every chain, among many small cases and in one long one."""
    office, long = add_office("retiring", attorney, CASES, 1, "2026-12-01"), CASES // 5
    call("POST", f"/offices/{office}/event-kinds", {"code": "allowance", "category": "notice"})
    case = call("GET", "/cases?reference=retiring-1")["items"][0]["id"]
    sql(f"""
        insert into event (office_id, case_id, kind, date, recorded_by)
          select {office}, id, 'allowance', date '2026-12-10', 1 from patent_case where office_id = {office} and id <> {case}
          union all
          select {office}, {case}, 'action', date '2026-12-01', 1 from generate_series(2, {long});
        analyze event""")
    respond = call("POST", f"/offices/{office}/rules", rule("respond", None, version("pending", 3)))["id"]
    call("POST", f"/offices/{office}/rules", rule("revive", "respond", {**version("pending", 2), "only_if_missed": True}))

    ended = {**version("pending", 3), "ended_by": ["allowance", "action"]}
    assert timed("a condition for all of them", "POST", f"/rules/{respond}/versions", ended)["revised"] == 2 * (CASES - 1) + long
    page = timed("a page of their flags", "GET", f"/worklist?attorney_id={attorney}&due_by=2026-01-01")
    assert len(page["items"]) == 100 and all(item["is_flagged"] for item in page["items"])
    allowance = {"kind": "allowance", "date": "2026-12-10"}
    assert timed("an allowance in a small case", "POST", f"/cases/{case + 1}/events", allowance)["revised"] == 0
    recorded = timed(f"one that ends {long} chains", "POST", f"/cases/{case}/events", allowance)
    assert recorded["revised"] == 2 * long
    assert timed("the same, made void", "POST", f"/events/{recorded['id']}/void", {"reason": "Wrong case"})["revised"] == 2 * long


def long_case(attorney):
    """Every chain of one case has to name the latest of as many responses that respond to nothing."""
    long = CASES // 5
    office = add_office("loose", attorney, 1, long, "2026-12-01")
    case = call("GET", "/cases?reference=loose-1")["items"][0]["id"]
    sql(f"""
        insert into event (office_id, case_id, kind, date, recorded_by)
          select {office}, {case}, 'response', '2026-12-02', 1 from generate_series(1, {long});
        analyze event""")
    call("POST", f"/offices/{office}/rules", rule("respond", None, version("pending", 3)))

    def all_name(date):
        return all(date in item["reasoning"][-1] for item in call("GET", f"/cases/{case}/deadlines")["items"])

    recorded = timed(f"a filing that {long} chains name", "POST", f"/cases/{case}/events", {"kind": "response", "date": "2026-12-03"})
    assert recorded["revised"] == 0 and all_name("2026-12-03")
    assert timed("the same, made void", "POST", f"/events/{recorded['id']}/void", {"reason": "Wrong case"})["revised"] == 0
    assert all_name("2026-12-02")


def lapsed_office(attorney):
    """Every case has a deadline that has run out, and 150 have one that hasn't."""
    office = add_office("lapsed", attorney, CASES, 1, "2026-03-16")
    sql(f"""
        insert into event (office_id, case_id, kind, date, recorded_by)
          select {office}, id, 'action', '2026-11-16', 1 from patent_case where office_id = {office} limit 150""")
    call("POST", f"/offices/{office}/rules", rule("respond", None, version("new_events", 3, "2020-01-01")))

    path = f"/worklist?attorney_id={attorney}&live_on="
    first = timed(f"a page of live deadlines, after {CASES} that aren't", "GET", path + "2027-01-07")
    rest = timed("the next page", "GET", path + f"2027-01-07&after={first['next']}")
    assert (len(first["items"]), len(rest["items"])) == (100, 50)
    assert all(item["last_extendable_on"] == "2027-05-17" for item in first["items"] + rest["items"])
    assert timed("a day when none is live", "GET", path + "2999-12-31")["items"] == []


def longest_chain(attorney):
    office, longest = add_office("long", attorney, 0, 0, "2999-12-31"), version("pending", 600)
    rules = [call("POST", f"/offices/{office}/rules", rule(f"link_{n}", n and f"link_{n - 1}", longest))["id"] for n in range(50)]
    sql(f"""
        insert into rule_version (rule_id, number, effective_on, transition, period_count, period_unit,
            extension_count, extension_unit, citation, entered_by)
          select id, n, '2027-01-01', 'pending', 600, 'months', 600, 'months', 'Order', 1
          from rule, generate_series(2, 50) n where office_id = {office};
        insert into closure (office_id, first_day, last_day, reason)
          select {office}, date '1900-01-01' + n, date '1900-01-01' + n, 'Strike' from generate_series(1, 4999) n;
        with added as (
          insert into patent_case (office_id, reference, title, opened_on, attorney_id)
          values ({office}, 'long', 'Teapot', '2026-01-05', {attorney}) returning id)
        insert into event (office_id, case_id, kind, date, recorded_by)
          select {office}, id, 'action', '2999-12-31', 1 from added, generate_series(1, 101)""")

    closure, path = {"first_day": "1900-01-01", "last_day": "2999-12-31", "reason": "Shut"}, f"/offices/{office}/closures"
    assert timed("50 rules of 50 versions, 5000 closures", "POST", path, closure)["revised"] == 101 * 50
    assert call("POST", path, closure, status=(409,))["code"] == "quota"
    assert timed("the same, all revised", "PUT", f"/offices/{office}/weekend", {"weekend": []})["moved_earlier"] > 0
    case = call("GET", "/cases?reference=long")["items"][0]["id"]
    last = timed("a page of them", "GET", f"/cases/{case}/deadlines")["items"][49]
    assert (last["rule_id"], last["version"], last["last_extendable_on"]) == (rules[-1], 50, "7999-12-31")


def busiest_chain(attorney):
    """Every version takes effect while the whole chain is pending, and moves all the links after its own."""
    office, first = add_office("busy", attorney, 1, 0, "2026-12-01"), version("new_events", 600, "2020-01-01")
    for n in range(50):
        call("POST", f"/offices/{office}/rules", rule(f"link_{n}", n and f"link_{n - 1}", first))
    sql(f"""
        insert into rule_version (rule_id, number, effective_on, transition, period_count, period_unit,
            extension_count, extension_unit, citation, entered_by)
          select id, n, date '2027-01-01' + (50 * n + id % 50)::int, 'pending', 600 - n, 'months', 600, 'months', 'Order', 1
          from rule, generate_series(2, 50) n where office_id = {office};
        insert into closure (office_id, first_day, last_day, reason)
          select {office}, date '2027-01-01' + 7 * n, date '2027-01-01' + 7 * n + 3, 'Strike' from generate_series(1, 5000) n""")

    case, notice = call("GET", "/cases?reference=busy-1")["items"][0]["id"], {"kind": "action", "date": "2026-12-01"}
    assert timed("a notice that 2450 versions move", "POST", f"/cases/{case}/events", notice)["revised"] == 50
    items = call("GET", f"/cases/{case}/deadlines")["items"]
    assert all(item["version"] == 50 for item in items)

    # Each version above shortens its link. These lengthen the first, and so move every link later.
    sql(f"""
        update rule_version set period_count = 500 + number, effective_on = effective_on + 3000
        where rule_id = {items[0]["rule_id"]} and number > 1""")
    timed("the same, with warnings", "PUT", f"/offices/{office}/weekend", {"weekend": ["sunday"]})
    for item in call("GET", f"/cases/{case}/deadlines")["items"]:
        assert sum(line.startswith("Take care") for line in item["reasoning"]) == 5

    # All 50 rules are met by a response.
    codes, path = [item["rule"] for item in items], f"/cases/{case}/events"
    filing = {"kind": "response", "date": "2026-12-02", "responds_to": items[0]["event_id"]}
    assert call("POST", path, filing, status=(400,))["error"].endswith(", ".join(codes))
    timed("a filing that names all but one, 100 times over", "POST", path, {**filing, "meets": codes[:-1] * 100})
    assert [item["status"] for item in call("GET", f"/cases/{case}/deadlines")["items"]] == ["met"] * 49 + ["open"]

    # Every version has the longest `ended_by`, and one event ends ten such chains.
    kinds = [f"{n:060}" for n in range(20)]
    for kind in kinds:
        call("POST", f"/offices/{office}/event-kinds", {"code": kind, "category": "notice"})
    sql(f"update rule_version set ended_by = array{kinds} where rule_id in (select id from rule where office_id = {office})")
    for _ in range(9):
        call("POST", path, notice)
    ending = {"kind": kinds[-1], "date": "2026-12-03"}
    assert timed("a notice that ends ten of them", "POST", path, ending)["revised"] == 9 * 50 + 1


with open("server.log", "w") as log:
    server = subprocess.Popen([os.environ["PROGRAM"]], env={**os.environ, "ADMIN_TOKEN": TOKEN}, stderr=log)
try:
    for _ in range(300):
        try:
            urllib.request.urlopen(os.environ["URL"] + "/healthz")
            break
        except OSError:
            time.sleep(0.1)
    ann = call("POST", "/accounts", {"name": "ann", "role": "attorney"})["id"]
    large_office(ann)
    longest_chain(ann)
    busiest_chain(ann)
    retiring_office(ann)
    long_case(ann)
    lapsed_office(call("POST", "/accounts", {"name": "bo", "role": "attorney"})["id"])
except BaseException:
    print(*open("server.log").readlines()[-10:])
    raise
finally:
    server.terminate()
    server.wait()
