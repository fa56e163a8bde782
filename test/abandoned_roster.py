#!/usr/bin/env python3
"""Sends a roster that's slow to match, and then a quick one, which has to be the one that stays."""
import concurrent.futures
import http.client
import json
import os
import random
import sys
import time
import urllib.parse

sys.dont_write_bytecode = True
from harness import FAMILY, GIVEN, STUDENTS, add_college, call, read_all, run, start

ROSTER = "/colleges/big/roster"


def as_csv(rows):
    return ("roll,name\n" + "".join(f"{roll},{name}\n" for roll, name in rows)).encode()


def cpu_ticks(server):
    with open(f"/proc/{server.pid}/stat") as stat:
        return sum(map(int, stat.read().rsplit(")", 1)[1].split()[11:13]))


def wait_until_idle(server):
    for _ in range(300):
        before = cpu_ticks(server)
        time.sleep(2)
        if cpu_ticks(server) - before < 5:
            return
    raise AssertionError("the server is still busy")


def check(servers):
    officer, _ = add_college()
    rng = random.Random(1)
    rows = [(f"21CS{number:04}", " ".join(rng.sample(GIVEN, 3) + rng.sample(FAMILY, 2))) for number in range(STUDENTS)]
    right = as_csv(rows[:300] + [("99X1", "Late Joiner")])

    def upload(row):
        name = urllib.parse.quote(f"{row[0]} {row[1]} Software Engineer Resume.pdf")
        return call(officer, "POST", f"/colleges/big/files?name={name}", b"x", 201)

    def send_slow_roster():
        connection = http.client.HTTPConnection(urllib.parse.urlsplit(os.environ["URL"]).netloc, timeout=600)
        connection.request("PUT", ROSTER, as_csv(rows), {"Authorization": f"Bearer {officer}"})
        time.sleep(1)
        return connection

    def student_count():
        return len(read_all(officer, "/colleges/big/students", "students"))

    with concurrent.futures.ThreadPoolExecutor(8) as pool:
        path = "/colleges/big/files/" + list(pool.map(upload, rows[:2000]))[0]["id"]

    # One caller hangs up, and another waits.
    send_slow_roster().close()
    waiting = send_slow_roster()
    call(officer, "PUT", ROSTER, right)
    call(officer, "PUT", f"{path}/decision", {"action": "link", "roll": "99X1"})
    reply = waiting.getresponse()
    assert (reply.status, json.load(reply).get("error")) in [(200, None), (409, "superseded")]
    wait_until_idle(servers[0])
    assert student_count() == 301 and call(officer, "GET", path)["student"]["roll"] == "99X1"

    servers[0].kill()
    servers[0].wait()
    servers[0] = start()
    assert student_count() == 301 and call(officer, "GET", path)["student"]["roll"] == "99X1"

    waiting = send_slow_roster()
    assert call(officer, "PUT", ROSTER, as_csv([]), 400)["error"] == "bad_roster"
    assert waiting.getresponse().status == 200 and student_count() == STUDENTS


run(check)
