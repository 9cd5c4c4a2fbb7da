#!/usr/bin/env python3
"""Sends the built server the largest problem that its quotas allow, and prints the slowest replies."""
import base64
import hashlib
import itertools
import json
import os
import random
import re
import string
import subprocess
import time
import urllib.error
import urllib.request

TOKEN = "a token for this test alone"
MIB = 1 << 20
slowest = {}


def call(method, path, body=None, status=200):
    if body is not None and not isinstance(body, str):
        body = json.dumps(body)
    request = urllib.request.Request(
        os.environ["URL"] + path,
        method=method,
        data=None if body is None else body.encode(),
        headers={"authorization": f"Bearer {TOKEN}", "content-type": "application/json"},
    )
    began = time.monotonic()
    try:
        reply = urllib.request.urlopen(request, timeout=60)
    except urllib.error.HTTPError as refusal:
        reply = refusal
    content = reply.read()
    route = method + " " + re.sub(r"/(\d+|s\d+x+)", "/_", path)
    slowest[route] = max(slowest.get(route, 0), time.monotonic() - began)
    assert reply.status == status, (method, path, reply.status, content[:500])
    return json.loads(content) if "json" in reply.headers.get("content-type", "") else content


def names(prefix, count):
    return [f"{prefix}{number:02}".ljust(64, "x") for number in range(count)]


MEASURES, GROUPS, SOLUTIONS = names("m", 8), names("g", 20), names("s", 50)
NUMBERS = range(1, 501)


def add_problem(title):
    return f"/problems/{call('POST', '/problems', {'title': title}, 201)['id']}"


def merge(target, source, status=200, query="", **review):
    wanted = {"source": int(source.split("/")[-1]), "review": review}
    return call("POST", f"{target}/merges{query}", wanted, status)


def set_groups(problem, most, status=200, **margins):
    limits = [{"measure": measure, "max": most} for measure in MEASURES]
    groups = [{"name": name, "points": 5, "limits": limits, **margins} for name in GROUPS]
    return call("PUT", f"{problem}/groups", {"groups": groups}, status)


def record(problem, solution, verdict_for):
    results = [{"test": number, "verdict": verdict_for(number)} for number in NUMBERS]
    call("PATCH", f"{problem}/solutions/{solution}/results", {"results": results})


# The source disputes every size and every result, and its sizes take test 500 out of every group.
def most_sizes_taken(ours):
    source = add_problem("resized")
    for number in NUMBERS:
        test = {"name": "t", "input": str(number), "sizes": dict.fromkeys(MEASURES, number + 1)}
        call("POST", f"{source}/tests", test, 201)
    for name in SOLUTIONS:
        call("POST", f"{source}/solutions", {"name": name, "kind": "slow", "expected": 0}, 201)
        record(source, name, lambda number: "wrong_answer")

    conflicts = merge(ours, source, 409)["conflicts"]
    assert len(conflicts) == 29_000
    review = {
        "keep_ours": [conflict for conflict in conflicts if conflict["about"] == "verdict"],
        "keep_theirs": [conflict for conflict in conflicts if conflict["about"] == "size"],
    }
    assert len(merge(ours, source, 409, **review)["gains"]) == 50
    overruled = merge(ours, source, query="?allow_gains=true&dry_run=true", **review)
    assert len(overruled["rescored"]) == 50


# Every test is in every group and catches every solution, so each count has the most to go through.
def most_pins_and_margins(source):
    problem, pinned = add_problem("margins"), add_problem("pins")
    merge(problem, source)
    assert set_groups(problem, 500, min_tests=500, min_catches=500)["warnings"]["shortfalls"] == []
    assert call("GET", f"{problem}/suggestions")["can_go"] == []
    assert len(call("DELETE", f"{problem}/tests/7", status=409)["shortfalls"]) == 1020
    unfiled = call("PUT", f"{problem}/tests/7/groups", {"groups": []})
    assert len(unfiled["warnings"]["shortfalls"]) == 1020
    assert call("GET", problem)["warnings"] == unfiled["warnings"]

    set_groups(problem, 500, min_tests=100, min_catches=250)
    can_go = call("GET", f"{problem}/suggestions")["can_go"]
    assert len(can_go) == 249
    call("POST", f"{problem}/deletions?dry_run=true", {"tests": can_go})

    # The pins come by a merge, since 500 changes to the full problem would take minutes.
    reason = "\N{PUSHPIN}" * 200
    for number in NUMBERS:
        call("POST", f"{pinned}/tests", {"name": "t", "input": str(number)}, 201)
        call("PUT", f"{pinned}/tests/{number}/pin", {"reason": reason})
    merge(problem, pinned)
    call("PUT", f"{problem}/tests/7/pin", {"reason": reason[1:]})
    call("DELETE", f"{problem}/tests/7/pin")
    assert sum(test.get("pin") == reason for test in call("GET", f"{problem}/tests")["tests"]) == 499
    assert len(call("POST", f"{problem}/deletions", {"tests": list(NUMBERS)}, 409)["tests"]) == 499
    assert sum(reason in kept["reason"] for kept in call("GET", f"{problem}/suggestions")["must_stay"]) == 499


# Two tests of a full problem make way for twins, and only the one with a CRLF has results.
def most_rows_converted(source):
    problem, twins = add_problem("converted"), add_problem("twins")
    for line_end in ["\n", "\r\n"]:
        test = {"name": "t", "input": line_end, "sizes": dict.fromkeys(MEASURES, 1)}
        call("POST", f"{twins}/tests", test, 201)
    for name in SOLUTIONS:
        call("POST", f"{twins}/solutions", {"name": name, "kind": "slow", "expected": 0}, 201)
        results = [{"test": 2, "verdict": "time_limit"}]
        call("PATCH", f"{twins}/solutions/{name}/results", {"results": results})

    merge(problem, source)
    call("POST", f"{problem}/deletions", {"tests": [1, 2]})
    assert merge(problem, twins)["added"] == [501, 502]
    set_groups(problem, 500, min_tests=500, min_catches=500)
    assert len(call("POST", f"{problem}/tests/502/unix_lines", status=409)["shortfalls"]) == 20
    set_groups(problem, 500, min_tests=499, min_catches=500)
    call("PUT", f"{problem}/tests/501/groups", {"groups": []})
    assert call("POST", f"{problem}/tests/502/unix_lines", status=409)["groups"] == GROUPS
    call("PUT", f"{problem}/tests/501/groups", {"groups": GROUPS})
    converted = call("POST", f"{problem}/tests/502/unix_lines")
    assert converted["deleted"] == [502] and converted["run_again"] == SOLUTIONS
    assert len(call("GET", f"{problem}/tests")["tests"][-1]["results"]) == 50


# Only test 500 catches anything. Withdrawing it leaves the most to search for a catch.
def most_rows_withdrawn(source):
    problem, target = add_problem("withdrawn"), add_problem("withdrawn again")
    merge(problem, source)
    call("PUT", f"{problem}/tests/500/groups?allow_gains=true", {"groups": []})
    assert set_groups(problem, 500)["warnings"]["unfiled_tests"] == [500]
    assert call("GET", f"{problem}/suggestions")["can_go"] == []

    set_groups(target, 500)
    assert merge(target, problem)["warnings"]["unfiled_tests"] == [500]
    assert call("GET", f"{target}/tests")["tests"][-1]["kept_out_of"] == GROUPS


def most_rows():
    ours, theirs = add_problem("ours"), add_problem("theirs")
    for number in NUMBERS:
        test = {"name": "t" * 64, "input": str(number), "sizes": dict.fromkeys(MEASURES, number)}
        call("POST", f"{ours}/tests", test, 201)
    assert call("POST", f"{ours}/tests", {"name": "t", "input": ""}, 409)["code"] == "over_quota"
    for name in SOLUTIONS:
        call("POST", f"{ours}/solutions", {"name": name, "kind": "slow", "expected": 0}, 201)
    assert len(merge(theirs, ours)["added"]) == 500
    set_groups(theirs, 500)
    assert len(set_groups(theirs, 1, 409)["openings"]) == 1000

    # Scoring is slowest when every test is in every group, and only the last one fails.
    for name in SOLUTIONS:
        record(ours, name, lambda number: "time_limit" if number == 500 else "accepted")
        record(theirs, name, lambda number: "wrong_answer")
    set_groups(ours, 500)
    assert len(set_groups(ours, 499, 409)["gains"]) == 50
    assert len(call("POST", f"{ours}/deletions", {"tests": list(NUMBERS)}, 409)["openings"]) == 1000
    assert len(call("POST", f"{theirs}/deletions", {"tests": list(NUMBERS)}, 409)["openings"]) == 1000
    assert call("GET", ours)["solutions"][49]["score"] == {"least": 0, "most": 0}
    assert len(call("GET", f"{ours}/tests")["tests"]) == 500
    call("PUT", f"{ours}/tests/7/groups", {"groups": GROUPS[1:]})
    call("PUT", f"{ours}/tests/7/sizes", {"sizes": dict.fromkeys(MEASURES, 7)})
    assert len(call("GET", f"{ours}/suggestions")["can_go"]) == 498

    most_sizes_taken(ours)
    most_pins_and_margins(theirs)
    most_rows_converted(ours)
    most_rows_withdrawn(ours)

    conflicts = merge(ours, theirs, 409)["conflicts"]
    assert len(conflicts) == 25_000
    merge(ours, theirs, keep_theirs=conflicts)
    assert len(call("GET", f"{ours}/merges")["items"][0]["review"]["keep_theirs"]) == 25_000

    can_go = call("GET", f"{ours}/suggestions")["can_go"]
    assert len(call("POST", f"{ours}/deletions", {"tests": can_go})["deleted"]) == 498
    call("DELETE", f"{theirs}/solutions/{SOLUTIONS[0]}")
    call("DELETE", theirs, status=204)


def most_bytes():
    source, target = add_problem("source"), add_problem("target")
    noise = base64.b64encode(random.Random(1).randbytes(12 * MIB)).decode()
    inputs = ["\n" * (16 * MIB)] + [f"{number:02}{noise[2:]}" for number in range(15)]
    too_long = {"name": "t", "input": noise + "x"}
    assert call("POST", f"{source}/tests", too_long, 409)["code"] == "over_quota"
    for content in inputs:
        call("POST", f"{source}/tests", {"name": "t", "input": content}, 201)
    assert call("POST", f"{source}/tests", {"name": "t", "input": "x"}, 409)["code"] == "over_quota"

    merge(target, source)
    call("DELETE", source, status=204)
    assert call("GET", f"{target}/tests/16/input") == inputs[15].encode()


# A long run of carriage returns is the worst for anything that looks ahead for its line feed.
def most_line_ends():
    tests, run = f"{add_problem('line ends')}/tests", "\r" * (16 * MIB - 2)
    for content, converted in [
        ("\r\n" * (8 * MIB), "\n" * (8 * MIB)),
        (f"{run}\r\n", "\n"),
        (f"{run}x\n", f"{run}x\n"),
        (f"\r\n{run}", f"\n{run}"),
    ]:
        [number] = call("POST", tests, {"name": "t", "input": content}, 201)["added"]
        call("POST", f"{tests}/{number}/unix_lines")
        assert call("GET", f"{tests}/{number}/input") == converted.encode()
        listed = call("GET", tests)["tests"][-1]
        assert listed["bytes"] == len(converted)
        assert listed["sha256"] == hashlib.sha256(converted.encode()).hexdigest()


def most_sizes():
    tests = f"{add_problem('sizes')}/tests"

    def with_sizes(count):
        return {"name": "t", "input": "x", "sizes": {f"{number:x}": 1 for number in range(count)}}

    assert "at most 8 " in call("POST", tests, with_sizes(2_400_000), 400)["error"]
    assert call("POST", tests, with_sizes(9), 409)["code"] == "over_quota"
    assert call("GET", tests)["tests"] == []
    call("POST", tests, with_sizes(8), 201)


def packed(items, room):
    kept = []
    for item in items:
        room -= len(item) + 1
        if room < 0:
            return ",".join(kept)
        kept.append(item)


def short_members():
    for length in itertools.count(1):
        for name in itertools.product(string.ascii_letters + string.digits, repeat=length):
            yield f'"{"".join(name)}":1'


# Small entries take the most memory. So each body that may be large is filled with them, in every
# place that has an object or a list, and has to be refused as the caller's mistake.
def most_entries():
    problem = add_problem("entries")
    conflict = '{"about":"size","test":%d,"source_test":1,"measure":"n","ours":1,"theirs":2}'
    members = packed(short_members(), 33 * MIB - 100)
    fewer_members = packed(short_members(), 16 * MIB - 100)
    conflicts = packed((conflict % number for number in itertools.count()), 16 * MIB - 100)
    blanks = packed(itertools.repeat("{}"), 16 * MIB - 100)
    for route, body, filling, status in [
        ("tests", '{"name":"t","input":"x","sizes":{%s}}', members, 400),
        ("tests", '{"sizes":{%s},"name":"t","input":"x"}', members, 400),
        ("tests", '{"sizes":{%s}}', members, 400),
        ("tests", '{"sizes":{%s', members, 400),
        ("tests", '{"sizes":{"n":{%s}}}', members, 400),
        ("tests", "{%s}", members, 400),
        ("merges", "{%s}", fewer_members, 400),
        ("merges", '{"source":0,"review":{%s}}', fewer_members, 400),
        ("merges", '{"source":0,"review":{"keep_ours":[{"about":"size",%s}]}}', fewer_members, 400),
        ("merges", '{"source":0,"review":{"keep_ours":[%s]}}', blanks, 400),
        ("merges", '{"source":0,"review":{"keep_theirs":[%s]}}', conflicts, 404),
    ]:
        call("POST", f"{problem}/{route}", body % filling, status)


server = subprocess.Popen(
    [os.environ["PROGRAM"]],
    env={**os.environ, "ADMIN_TOKEN": TOKEN},
    stdout=subprocess.PIPE,
    stderr=open("server.log", "w"),
)
try:
    assert b"ready" in server.stdout.readline(), open("server.log").read()
    most_rows()
    most_bytes()
    most_line_ends()
    most_entries()
    most_sizes()
finally:
    server.terminate()
    server.wait()
    for route, seconds in slowest.items():
        print(f"{seconds:6.2f} s  {route}")
