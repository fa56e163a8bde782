#!/usr/bin/env python3
"""Fills a college with long names and wordy filenames, which are the slowest to match.

It takes a few minutes. Run it as slow/most_files.sh says.
"""
import concurrent.futures
import os
import random
import sys
import time
import urllib.parse

sys.dont_write_bytecode = True
sys.path.insert(0, os.path.join(os.path.dirname(__file__), "..", "test"))
from harness import FAMILY, GIVEN, LONGEST_WORDS, STUDENTS, add_college, call, log_in, read_all, run, timed

FILES = 10000
SYLLABLES = "ra ma na ka ki ve nu sri la thi pa du go pal chan dra se kar bo ne ya li ko ta ga".split()


def long_name(rng):
    house = "".join(rng.choices(SYLLABLES, k=rng.randint(3, 5))).title()
    return " ".join([house, rng.choice(["Venkata", "Naga", "Sri"]), rng.choice(["Sai", "Satya"]),
                     rng.choice(GIVEN), rng.choice(FAMILY)])


def check(_servers):
    officer, recruiter = add_college()
    rng = random.Random(1)
    names = {f"21B81A{number:04}": long_name(rng) for number in range(STUDENTS)}
    owners = list(names) * (FILES // STUDENTS)

    def upload(at):
        filename = f"{owners[at]} {names[owners[at]]} Software Engineer Resume v{at // STUDENTS + 1}.pdf"
        return call(officer, "POST", "/colleges/big/files?name=" + urllib.parse.quote(filename), b"x", 201)

    def put_roster(rows):
        text = "roll,name\n" + "".join(f"{roll},{name}\n" for roll, name in rows)
        return call(officer, "PUT", "/colleges/big/roster", text.encode())

    # Matching takes long, but mustn't keep anyone else from saving.
    admin = log_in("boss")
    with concurrent.futures.ThreadPoolExecutor(8) as pool:
        files = timed("uploads", lambda: list(pool.map(upload, range(FILES))))
        matching = pool.submit(timed, "roster", lambda: put_roster(names.items()))
        time.sleep(5)
        began = time.monotonic()
        call(admin, "POST", "/colleges", {"code": "other", "name": "Other"}, 201)
        assert time.monotonic() - began < 5
        assert matching.result()["added"] == STUDENTS

    # Every other route whose work grows with the names has to answer too.
    listed = timed("all files", lambda: read_all(officer, "/colleges/big/files", "files"))
    assert len(listed) == FILES

    # Beside other words, a name that's mostly a classmate's too is held.
    linked = [file for file in listed if file.get("doubt") != "roll_contradicts_name"]
    assert len(linked) > FILES // 2
    assert all(file["student"]["roll"] == file["filename"].split()[0] for file in linked)
    resumes = timed("all resumes", lambda: read_all(recruiter, "/colleges/big/resumes", "resumes"))
    assert [resume["roll"] for resume in resumes] == sorted({file["student"]["roll"] for file in linked})
    call(officer, "DELETE", f"/colleges/big/files/{files[-1]['id']}", status=204)
    # This splits two parts of every name, so each student is scored in several ways.
    halves = urllib.parse.quote(("s ri na ga ven kata s ai sat ya ra o " * 7)[:255])
    split = timed("split parts", lambda: call(officer, "POST", f"/colleges/big/files?name={halves}", b"x", 201))
    call(officer, "DELETE", f"/colleges/big/files/{split['id']}", status=204)
    upload(FILES - 1)

    decided = [f"/colleges/big/files/{file['id']}" for file in files[:500]]
    for path, roll in zip(decided, owners):
        call(officer, "PUT", f"{path}/decision", {"action": "link", "roll": roll})
    corrected = [(roll, f"{name} K") for roll, name in names.items()]
    assert timed("corrected roster", lambda: put_roster(corrected))["changed"] == STUDENTS
    assert all(call(officer, "GET", path)["status"] == "linked" for path in decided)

    # A list and a roster are sent at once, so one of them has to match every file twice.
    words = {"words": ["Software", "Engineer"] + LONGEST_WORDS[2:]}
    with concurrent.futures.ThreadPoolExecutor(2) as pool:
        saves = [pool.submit(timed, "list", lambda: call(officer, "PUT", "/colleges/big/ignored-words", words)),
                 pool.submit(timed, "roster beside it", lambda: put_roster(names.items()))]
        assert len(saves[0].result()["words"]) == 200 and saves[1].result()["changed"] == STUDENTS
    for file in read_all(officer, "/colleges/big/files", "files"):
        assert file["status"] == "linked" and file["student"]["roll"] == file["filename"].split()[0], file


run(check)
