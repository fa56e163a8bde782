// The address that a file came from.
import server/scenarios { kill, power_loss, start, wait }
import ../main {
  add_class, add_college, add_recruiter, file_path, link, log_in, mail_rows, place, plain_rows,
  put_roster, reject, renumbered_rows, save_roster, upload, waiting_of, with_server,
}

test "a sender has to be an address or blank" with scenarios {
  with_server(() => {
    officer = add_class(mail_rows)
    for sender in ["priya", "a@b@c.in", "a b@c.in", "{"a".repeat(253)}@c"] {
      refused = upload(officer, "Resume.pdf", sender)
      expect refused.status() == 400 and refused.text_at("error") == "bad_sender"
    }

    for query in ["sender=%FF@c.in", "sender=p1@c.in&sender=p2@c.in"] {
      refused = officer.call_with_bytes("POST", "/colleges/nitt/files?name=cv.pdf&{query}", "cv")
      expect refused.status() == 400 and refused.text_at("error") == "bad_sender"
    }

    expect officer.get("/colleges/nitt/files").int_at("files.size") == 0
    for blank in ["", " ", "\u{a0}"] {
      sent = upload(officer, "Resume.pdf", blank, "from {blank}")
      expect sent.status() == 201 and not sent.contains("sender")
    }

    expect upload(officer, "Resume.pdf", " PRIYA+cv@g.com ").text_at("sender") == "priya+cv@g.com"
  })
}

test "a file goes to its sender, and no recruiter's route shows an address" with scenarios {
  with_server(() => {
    officer = add_class(mail_rows)
    files: List<(Str, Str, Str, Int)> = [
      ("My Resume.pdf", "p2@c.in", "21CS002", 100),
      ("Priya.pdf", "p2@c.in", "21CS002", 140),
      ("Priya Nair.pdf", "p2@c.in", "21CS002", 190),
      ("21CS002.pdf", "p2@c.in", "21CS002", 200),
      ("Resume.pdf", "PRIYA@g.com", "21CS001", 100),
      ("Rahul Kumar.pdf", "rks@c.in", "21CS003", 180),
      ("Rahul Kumar Singh Infosys.pdf", "rks@c.in", "21CS003", 210),
    ]

    for (filename, sender, roll, score) in files {
      sent = upload(officer, filename, sender)
      expect place(sent) == roll and sent.text_at("sender") == sender.lower_ascii()
      expect sent.text_at("candidates.0.roll") == roll
        and sent.int_at("candidates.0.score") == score
      expect sent.text_at("candidates.0.evidence.0.kind") == "sender"
      if score is 180 | 190 { expect sent.int_at("candidates.1.score") == 90 }
    }

    for asker in [add_recruiter(), log_in("boss"), officer] {
      for path in ["", "?limit=1", "/21CS001", "/21CS002", "/21CS003", "/21CS004"] {
        reply = asker.get("/colleges/nitt/resumes{path}")
        expect reply.status() == if path == "/21CS004" { 404 } else { 200 }
        expect not reply.contains("@") and not reply.contains("%40")
      }
    }
  })
}

test "a file that doesn't agree with its sender waits, and counts against them" with scenarios {
  with_server(() => {
    officer = add_class(mail_rows)
    files: List<(Str, Str)> = [
      ("Rahul Kumar Singh.pdf", "sender_disagrees"),
      ("21CS001 Priya Nair.pdf", "sender_disagrees"),
      ("Amit Verma.pdf", "sender_disagrees"),
      ("Priya Infosys.pdf", "sender_disagrees"),
      ("21CS002 Rahul Kumar.pdf", "roll_contradicts_name"),
      ("21CS001 21CS002.pdf", "several_rolls"),
      ("Resume 22CS777.pdf", "unknown_roll"),
      ("._Resume.pdf", "not_a_resume"),
    ]

    sent = files.map(((filename, _)) => upload(officer, filename, "p2@c.in"))
    for at, (_, doubt) in files { expect place(sent[at]) == doubt }
    missing = officer.get("/colleges/nitt/students?missing=true")
    expect missing.int_at("students.size") == 4
    for at, waiting in [0, 8, 0, 0] { expect missing.int_at("students.{at}.waiting") == waiting }
    for at, emails in [`["p1@c.in","priya@g.com"]`, `["p2@c.in"]`, `["rks@c.in"]`] {
      expect missing.json_at("students.{at}.emails") == emails
    }

    _ = link(officer, file_path(sent[0]), "21CS003")
    expect add_recruiter().get("/colleges/nitt/resumes/21CS003").body == "Rahul Kumar Singh.pdf"
    expect waiting_of(officer, "21CS002") == 7
  })
}

test "the filename decides if the sender is no student of this college" with scenarios {
  with_server(() => {
    (officer, other) = (add_class(mail_rows), add_college("rvce"))
    expect place(upload(officer, "Resume.pdf", "home@g.com")) == "no_match"
    forwarded = upload(officer, "Rahul Kumar Singh.pdf", "office@c.in")
    expect place(forwarded) == "21CS003" and forwarded.int_at("candidates.0.score") == 130

    save_roster(other, "21CS002,Priya Nair", "rvce")
    expect place(upload(other, "Resume.pdf", "p2@c.in", college: "rvce")) == "no_match"
  })
}

test "a file that's sent again gains a sender once, and keeps its decision" with scenarios {
  with_server(() => {
    officer = add_class(mail_rows)
    first = upload(officer, "Resume.pdf")
    expect place(first) == "no_match"
    wait(24h)
    for sender in ["p2@c.in", "p1@c.in", ""] {
      again = upload(officer, "Resume.pdf", sender)
      expect again.status() == 200 and file_path(again) == file_path(first)
      expect again.text_at("uploaded_at") == first.text_at("uploaded_at")
      expect again.text_at("sender") == "p2@c.in" and place(again) == "21CS002"
    }

    _ = reject(officer, file_path(upload(officer, "CV.pdf")))
    expect upload(officer, "CV.pdf", "p2@c.in").text_at("status") == "rejected"
    _ = link(officer, file_path(upload(officer, "My CV.pdf")), "21CS004")
    expect place(upload(officer, "My CV.pdf", "p2@c.in")) == "21CS004"

    power_loss()
    start([])
    expect officer.get("/colleges/nitt/resumes/21CS002").body == "Resume.pdf"
  })
}

test "a sender is looked up again in each roster" with scenarios {
  with_server(() => {
    officer = add_college("nitt")
    save_roster(officer, plain_rows)
    path = file_path(upload(officer, "Resume.pdf", "p2@c.in"))
    expect place(officer.get(path)) == "no_match"
    expect put_roster(officer, mail_rows).int_at("changed") == 4
    expect place(officer.get(path)) == "21CS002"

    kill()
    start([])
    save_roster(officer, renumbered_rows())
    expect place(officer.get(path)) == "R2"
    save_roster(officer, plain_rows)
    expect place(officer.get(path)) == "no_match"
  })
}

test "a student's waiting files are those in review from any of their addresses" with scenarios {
  with_server(() => {
    (officer, other) = (add_class(mail_rows), add_college("rvce"))
    _ = upload(other, "._Resume.pdf", "p1@c.in", college: "rvce")
    senders: List<Str> = ["p1@c.in", "p1@c.in", "priya@g.com", "priya@g.com", "home@g.com"]
    paths = List.filled_by(5, at => file_path(upload(officer, "._Resume.pdf", senders[at], "{at}")))
    expect officer.get("/colleges/nitt/students").int_at("students.0.waiting") == 4
    expect waiting_of(officer, "21CS003") == 0

    _ = link(officer, paths[0], "21CS004")
    _ = reject(officer, paths[1])
    _ = officer.delete(paths[2])
    expect waiting_of(officer, "21CS001") == 1

    // The first file's student leaves, and home@g.com is now just one student's.
    save_roster(officer, mail_rows.lines()[..3].join("\n"))
    kill()
    start([])
    expect waiting_of(officer, "21CS001") == 2 and waiting_of(officer, "21CS003") == 1
  })
}
