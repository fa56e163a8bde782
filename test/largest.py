#!/usr/bin/env python3
"""Runs the built server with the largest roster and file, and a college's worth of careless names.

    largest.py [FILES]    FILES is 300 unless it's given, and at most 10000.
"""
import concurrent.futures
import http.client
import os
import random
import sys
import urllib.parse

sys.dont_write_bytecode = True
from harness import FAMILY, GIVEN, LONGEST_WORDS, STUDENTS, add_college, call, read_all, run, start, timed

MIDDLE = ["", "", "", "Kumar", "Kumari", "Sai", "K", "S", "R", "Prasad", "Devi", "Chandra"]
FORMS = {"Mohammed": ["Mohammed", "Md", "Mohd", "Muhammad"], "Kumar": ["Kumar", "Kr"]}


def status_of_announced(token, path, size):
    """Sends no body, since the server closes the connection on one that's too large."""
    connection = http.client.HTTPConnection(urllib.parse.urlsplit(os.environ["URL"]).netloc, timeout=20)
    connection.request("POST", path, headers={"Authorization": f"Bearer {token}", "Content-Length": str(size)})
    return connection.getresponse().status


def careless_filename(rng, roll, name):
    parts = [rng.choice(FORMS.get(part, [part])) for part in name.split()]
    style = rng.choice([parts, parts[::-1], [roll], [roll] + parts, parts[:1] + [roll.lower()],
                        [parts[0][0], parts[-1]], ["".join(parts).lower()], [parts[0], roll[-4:]]])
    ending = rng.choice(["", "resume", "CV", "final", "final v2", "updated (1)", "2027"])
    return rng.choice(" _-").join(style + [ending]) + ".pdf"


def check(servers, file_count):
    officer, recruiter = add_college()
    call(officer, "PUT", "/colleges/big/roster", b"aB" * (5 << 19), 400)  # one heading of 5 MiB

    rng = random.Random(1)
    names = {f"21CS{number:04}": " ".join(f"{rng.choice(GIVEN)} {rng.choice(MIDDLE)} {rng.choice(FAMILY)}".split())
             for number in range(STUDENTS)}
    roster = "roll,name\n" + "".join(f"{roll},{name}\n" for roll, name in names.items())
    timed("first roster", lambda: call(officer, "PUT", "/colleges/big/roster", roster.encode()))

    def upload(filename, content, status=201, sender=""):
        query = urllib.parse.urlencode({"name": filename, "sender": sender})
        return call(officer, "POST", f"/colleges/big/files?{query}", content, status)

    largest = os.urandom(10 << 20)
    upload("21CS0000.pdf", largest)
    assert status_of_announced(officer, "/colleges/big/files?name=x.pdf", len(largest) + 1) == 413

    # Each of these files holds its real owner's roll number.
    owners = rng.choices(list(names)[1:], k=file_count - 1)
    files = [(careless_filename(rng, roll, names[roll]), f"{roll} {at}".encode()) for at, roll in enumerate(owners)]
    with concurrent.futures.ThreadPoolExecutor(8) as pool:
        replies = timed(f"{file_count} uploads", lambda: list(pool.map(lambda file: upload(*file), files)))
    linked = [(roll, reply) for roll, reply in zip(owners, replies) if reply["status"] == "linked"]
    wrong = [(reply["filename"], names[roll], reply["student"]) for roll, reply in linked
             if reply["student"]["roll"] != roll]
    print(f"{len(linked)} linked, {len(wrong)} of them wrongly")
    assert not wrong, wrong[:10]
    assert len(linked) > file_count // 2
    if file_count == 10000:
        upload("one too many.pdf", b"x", 409)

    # Every roll number changes, and then changes back, so each linked file is saved again.
    for text in [roster.replace("21CS", "22CS"), roster]:
        timed("new roster", lambda: call(officer, "PUT", "/colleges/big/roster", text.encode()))

    servers[0].kill()
    servers[0].wait()
    servers[0] = timed("restart", start)
    assert len(timed("all files", lambda: read_all(officer, "/colleges/big/files", "files"))) == file_count
    assert len(timed("all students", lambda: read_all(officer, "/colleges/big/students", "students"))) == STUDENTS
    resumes = timed("all resumes", lambda: read_all(recruiter, "/colleges/big/resumes", "resumes"))
    assert [resume["roll"] for resume in resumes] == sorted({"21CS0000"} | {roll for roll, _ in linked})
    assert call(recruiter, "GET", resumes[0]["download"]) == largest
    for resume in resumes[1:]:
        assert call(recruiter, "GET", resume["download"]).decode().split()[0] == resume["roll"]

    # The officer confirms some links. Then the first student leaves, and everyone else moves up.
    confirmed = linked[:100]
    for roll, reply in confirmed:
        call(officer, "PUT", f"/colleges/big/files/{reply['id']}/decision", {"action": "link", "roll": roll})
    moved_up = dict(zip(names, list(names.values())[1:]))
    text = "roll,name\n" + "".join(f"{roll},{name}\n" for roll, name in moved_up.items())
    timed("closed up", lambda: call(officer, "PUT", "/colleges/big/roster", text.encode()))
    for roll, reply in confirmed:
        doubt = call(officer, "GET", f"/colleges/big/files/{reply['id']}").get("doubt")
        assert doubt == (None if moved_up.get(roll) == names[roll] else "student_gone"), (roll, doubt)

    # The roster gains addresses, and each file is sent again by its owner.
    mailed = "roll,name,email,other email\n" + "".join(
        f"{roll},{name},{roll[2:]}@c.in,{roll[2:]}@g.com\n" for roll, name in names.items())
    timed("roster with addresses", lambda: call(officer, "PUT", "/colleges/big/roster", mailed.encode()))
    with concurrent.futures.ThreadPoolExecutor(8) as pool:
        sent = timed("senders", lambda: list(pool.map(
            lambda file, roll: upload(*file, 200, f"{roll[2:]}@g.com"), files, owners)))
    held = sum(reply["status"] == "review" for reply in sent)
    print(f"{len(sent) - held} linked with senders")
    assert len(sent) - held > len(linked)
    assert sum(student["waiting"] for student in read_all(officer, "/colleges/big/students", "students")) == held

    # The links are confirmed again, so that they know the addresses, and every roll number changes.
    for roll, reply in confirmed:
        call(officer, "PUT", f"/colleges/big/files/{reply['id']}/decision", {"action": "link", "roll": roll})
    timed("renumbered", lambda: call(officer, "PUT", "/colleges/big/roster", mailed.replace("21CS", "22CS").encode()))
    now = {file["id"]: file.get("student") for file in read_all(officer, "/colleges/big/files", "files")}
    assert all(now[reply["id"]] for _, reply in confirmed)
    for roll, reply in zip(owners, sent):
        assert reply["status"] == "review" or reply["student"]["roll"] == roll, reply
        assert not now[reply["id"]] or now[reply["id"]]["roll"] == roll.replace("21CS", "22CS"), reply

    # A roster that's nearly all addresses is taken too.
    crowded = "roll,name" + ",mail" * 100 + "\n" + "".join(
        f"{roll},{name}," + ",".join(f"{roll[4:]}@{at}" for at in range(100)) + "\n" for roll, name in names.items())
    timed("500,000 addresses", lambda: call(officer, "PUT", "/colleges/big/roster", crowded.encode()))
    assert len(call(officer, "GET", "/colleges/big/students/21CS0000")["emails"]) == 100

    # So is the longest list of words beside it, which links a file that one of them held.
    call(officer, "DELETE", f"/colleges/big/files/{sent[0]['id']}", status=204)
    wordy = upload(f"21CS0001 {LONGEST_WORDS[-1]}.pdf", b"x")
    assert wordy["status"] == "review"
    timed("longest list", lambda: call(officer, "PUT", "/colleges/big/ignored-words", {"words": LONGEST_WORDS}))
    assert call(officer, "GET", f"/colleges/big/files/{wordy['id']}")["student"]["roll"] == "21CS0001"
    refusal = call(officer, "PUT", "/colleges/big/ignored-words", {"words": ["ab"] * 870000}, 400)
    assert refusal["error"] == "bad_words"


if __name__ == "__main__":
    file_count = int(sys.argv[1]) if len(sys.argv) > 1 else 300
    run(lambda servers: check(servers, file_count))
