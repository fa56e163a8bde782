#!/usr/bin/env python3
"""Fills a college with long names and wordy filenames, which are the slowest to match.

It takes a few minutes. Run it as slow/most_files.sh says.
"""
import concurrent.futures
import os
import random
import sys
import urllib.parse

sys.dont_write_bytecode = True
sys.path.insert(0, os.path.join(os.path.dirname(__file__), "..", "test"))
from largest import FAMILY, GIVEN, STUDENTS, add_college, call, run, timed

FILES = 10000
SYLLABLES = "ra ma na ka ki ve nu sri la thi pa du go pal chan dra se kar bo ne ya li ko ta ga".split()


def long_name(rng):
    house = "".join(rng.choices(SYLLABLES, k=rng.randint(3, 5))).title()
    return " ".join([house, rng.choice(["Venkata", "Naga", "Sri"]), rng.choice(["Sai", "Satya"]),
                     rng.choice(GIVEN), rng.choice(FAMILY)])


def check(_servers):
    officer, _ = add_college()
    rng = random.Random(1)
    names = {f"21B81A{number:04}": long_name(rng) for number in range(STUDENTS)}
    owners = list(names) * (FILES // STUDENTS)

    def upload(at):
        filename = f"{owners[at]} {names[owners[at]]} Software Engineer Resume v{at // STUDENTS + 1}.pdf"
        return call(officer, "POST", "/colleges/big/files?name=" + urllib.parse.quote(filename), b"x", 201)

    def put_roster(rows):
        text = "roll,name\n" + "".join(f"{roll},{name}\n" for roll, name in rows)
        return call(officer, "PUT", "/colleges/big/roster", text.encode())

    with concurrent.futures.ThreadPoolExecutor(8) as pool:
        timed("uploads", lambda: list(pool.map(upload, range(FILES))))
    assert timed("roster", lambda: put_roster(names.items()))["added"] == STUDENTS


run(check)
