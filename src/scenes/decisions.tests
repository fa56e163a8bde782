// An officer's decisions, and how a link stands as the roster changes.
import server/scenarios { kill, start, wait }
import ../main {
  add_account, add_class, add_college, add_recruiter, class_rows, file_path, link, link_scan,
  log_in, mail_rows, place, plain_rows, put_names, reject, renumbered_rows, save_roster, upload,
  with_server,
}

test "an officer's decisions survive new rosters and a restart" with scenarios {
  with_server(() => {
    officer = add_class()
    linked = file_path(upload(officer, "Priya.pdf"))
    rejected = file_path(upload(officer, "Rahul Sharma.pdf"))
    expect link(officer, linked, "21CS099").status() == 422
    expect link(officer, linked, "21-cs-003").text_at("student.name") == "Priya Menon"
    expect reject(officer, rejected).text_at("decision.officer") == "nitt_officer"

    // The matcher would now give the first file to the only Priya that's left.
    save_roster(officer, "21CS001,Rahul Sharma\n21CS004,Priya")
    waiting = officer.get(linked)
    expect waiting.text_at("status") == "review" and waiting.text_at("doubt") == "student_gone"
    expect waiting.text_at("decision.student.roll") == "21CS003"

    kill()
    start([])
    save_roster(officer, class_rows)
    expect officer.get(linked).text_at("student.roll") == "21CS003"
    expect upload(officer, "Rahul Sharma.pdf").text_at("status") == "rejected"
    expect officer.delete("{rejected}/decision").text_at("student.roll") == "21CS001"
  })
}

test "of two officers' decisions the later stands, with its own time" with scenarios {
  with_server(() => {
    officer = add_class()
    _ = add_account(log_in("boss"), "olga", "officer", "nitt")
    path = file_path(upload(officer, "Priya.pdf"))
    wait(24h)
    expect link(officer, path, "21CS002").text_at("decision.at").starts_with("2027-03-02")
    wait(24h)
    _ = reject(log_in("olga"), path)

    file = officer.get(path)
    expect file.text_at("status") == "rejected" and file.text_at("decision.officer") == "olga"
    expect file.text_at("decision.at").starts_with("2027-03-03")
  })
}

test "a link follows a corrected name, and not one with a part replaced" with scenarios {
  name = each("NAIR PRIYA", "Priyaa Nair", "Priya N", "Priya K Nair", "Priya Menon")
  with_server(() => {
    officer = add_college("nitt")
    path = link_scan(officer, ["Priya Nair"])
    put_names(officer, [name])
    expect place(officer.get(path), by: :name)
      == if name == "Priya Menon" { "student_gone" } else { name }
  })
}

test "a completed name keeps its link only if its namesake was there already" with scenarios {
  had_namesake = each(true, false)
  with_server(() => {
    officer = add_college("nitt")
    path = link_scan(officer, List.filled(if had_namesake { 2 } else { 1 }, "Priya Nair"))
    put_names(officer, ["Priya Suresh Nair", "Priya Nair"])
    expect place(officer.get(path), by: :name)
      == if had_namesake { "Priya Suresh Nair" } else { "student_gone" }
  })
}

test "a link doesn't pass to a classmate when the class closes up" with scenarios {
  (chosen, classmate) = each(
    ("Amit Kumar", "Anil Kumar"),
    ("Arjun Kumar", "Arun Kumar"),
    ("Rahul Kumar", "Rahul Kumar Singh"),
  )

  with_server(() => {
    (officer, recruiter) = (add_college("nitt"), add_recruiter())
    path = link_scan(officer, [chosen, classmate])
    put_names(officer, [classmate])
    expect place(officer.get(path), by: :name) == "student_gone"
    expect officer.get(path).text_at("decision.student.name") == chosen
    expect recruiter.get("/colleges/nitt/resumes").int_at("resumes.size") == 0
    expect recruiter.get("/colleges/nitt/resumes/21CS001").status() == 404
    missing = officer.get("/colleges/nitt/students?missing=true")
    expect missing.text_at("students.0.name") == classmate

    put_names(officer, [chosen, classmate])
    expect place(officer.get(path), by: :name) == chosen
  })
}

test "a link doesn't stay behind when its student moves down for a newcomer" with scenarios {
  with_server(() => {
    (officer, recruiter) = (add_college("nitt"), add_recruiter())
    path = link_scan(officer, ["Arjun Kumar"])
    put_names(officer, ["Arun Kumar", "Arjun Kumar"])
    expect place(officer.get(path), by: :name) == "student_gone"
    expect officer.get(path).text_at("decision.student.name") == "Arjun Kumar"
    expect recruiter.get("/colleges/nitt/resumes").int_at("resumes.size") == 0

    put_names(officer, ["Arjun Kumar"])
    expect place(officer.get(path), by: :name) == "Arjun Kumar"
  })
}

test "a link goes on waiting through a restart and a roster, until an officer decides"
    with scenarios {
  with_server(() => {
    officer = add_college("nitt")
    path = link_scan(officer, ["Arjun Kumar", "Arun Kumar"])
    put_names(officer, ["Arun Kumar"])
    kill()
    start([])
    expect place(officer.get(path), by: :name) == "student_gone"
    put_names(officer, ["Arun Kumar"])
    expect place(officer.get(path), by: :name) == "student_gone"
    expect place(link(officer, path, "21CS001"), by: :name) == "Arun Kumar"
  })
}

test "an officer's link follows its student's address to a new roll number" with scenarios {
  with_server(() => {
    (officer, recruiter) = (add_class(mail_rows), add_recruiter())
    path = file_path(upload(officer, "scan.pdf"))
    decision = link(officer, path, "21CS002").json_at("decision")
    save_roster(officer, renumbered_rows())
    expect place(officer.get(path)) == "R2"
    kill()
    start([])
    expect place(officer.get(path)) == "R2" and officer.get(path).json_at("decision") == decision
    expect officer.get(path).text_at("decision.student.roll") == "21CS002"
    resume = recruiter.get("/colleges/nitt/resumes/R2")
    expect resume.header("content-disposition").contains("R2_priya_nair.pdf")

    swapped = mail_rows
      .replace("1,Priya Nair,p1", "2,Priya Nair,p1")
      .replace("2,Priya Nair,P2", "1,Priya Nair,P2")
    save_roster(officer, swapped)
    expect place(officer.get(path)) == "21CS001"
    expect officer.get("/colleges/nitt/students?missing=true").text_at("students.0.roll")
      == "21CS002"
    save_roster(officer, mail_rows)
    expect place(officer.get(path)) == "21CS002"
  })
}

test "an officer's link waits while its addresses are split, or are a stranger's" with scenarios {
  with_server(() => {
    officer = add_class(mail_rows)
    path = file_path(upload(officer, "scan.pdf"))
    _ = link(officer, path, "21CS001")
    split = mail_rows.replace(",priya@g.com", ",").replace(",NA", ",priya@g.com")
    for rows in [split, mail_rows.replace("21CS001,Priya Nair", "21CS009,Priya Menon")] {
      save_roster(officer, rows)
      expect place(officer.get(path)) == "student_gone"
    }

    save_roster(officer, plain_rows)
    expect place(officer.get(path)) == "21CS001"
  })
}
