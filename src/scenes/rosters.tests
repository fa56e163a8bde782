// Uploading a roster, and what that does to the students and their files.
import server/scenarios
import ../main {
  add_class, add_college, add_recruiter, class_rows, file_path, mail_rows, place, plain_rows,
  put_names, put_roster, save_roster, upload, with_server,
}

test "a new roster replaces the last, and a bad one changes nothing" with scenarios {
  with_server(() => {
    officer = add_college("nitt")
    expect put_roster(officer, "1,Om\n2,Anu\n3,Ravi").int_at("added") == 3
    changed = put_roster(officer, "1,Om\n2,Anu K\n4,Zoya")
    expect changed.body == `{"students":3,"added":1,"removed":1,"changed":1}`
    refused = put_roster(officer, "5,Dev\n5,Ira")
    expect refused.status() == 400
    expect refused.text_at("message") == "line 3: the roll number is also on line 2"

    first = officer.get("/colleges/nitt/students?limit=2")
    expect first.text_at("students.1.name") == "Anu K"
    rest = officer.get("/colleges/nitt/students?from={first.text_at("next")}")
    expect rest.int_at("students.size") == 1 and rest.text_at("students.0.name") == "Zoya"
  })
}

test "a roster with no students is refused, and every resume stays" with scenarios {
  text = each("roll,name,email21CS001,Rahul Sharma,r@x.in", "roll,name", "roll,name\n,")
  with_server(() => {
    officer = add_college("nitt")
    save_roster(officer, "21CS001,Rahul Sharma")
    _ = upload(officer, "Rahul Sharma.pdf")
    refused = officer.put("/colleges/nitt/roster", text, :text)
    expect refused.status() == 400 and refused.text_at("error") == "bad_roster"
    expect add_recruiter().get("/colleges/nitt/resumes/21CS001").body == "Rahul Sharma.pdf"

    // It's refused as a first roster too, but files can still come before one.
    other = add_college("rvce")
    expect other.put("/colleges/rvce/roster", text, :text).status() == 400
    expect upload(other, "Rahul Sharma.pdf", college: "rvce").status() == 201
  })
}

test "a student is shown with the addresses that belong to them" with scenarios {
  with_server(() => {
    officer = add_class(mail_rows)
    listed = officer.get("/colleges/nitt/students")
    for at, emails in [`["p1@c.in","priya@g.com"]`, `["p2@c.in"]`, `["rks@c.in"]`, `["rk@c.in"]`] {
      expect listed.json_at("students.{at}.emails") == emails
      expect officer.get("/colleges/nitt/students/21CS00{at + 1}").json_at("emails") == emails
    }

    expect upload(officer, "21CS002.pdf").json_at("student")
      == `{"roll":"21CS002","name":"Priya Nair"}`
  })
}

test "a student whose addresses changed counts as changed" with scenarios {
  (before, after, changed) = each(
    ("P2@C.in,NA", "p2@c.in,", 0),
    ("P2@C.in,NA", "p2@c.in,home@g.com", 0),
    ("P2@C.in,NA", "p2@c.in,nair@g.com", 1),
    ("P2@C.in,NA", "p2@c.in,priya@g.com", 1),
    ("rk@c.in,home@g.com", "NA,NA", 2),
  )

  with_server(() => {
    officer = add_class(mail_rows)
    expect put_roster(officer, mail_rows.replace(before, after)).int_at("changed") == changed
    save_roster(officer, plain_rows)
    expect officer.get("/colleges/nitt/students/21CS001").json_at("emails") == "[]"
  })
}

test "a student whose addresses only change places counts as changed" with scenarios {
  with_server(() => {
    officer = add_class("21CS001,Priya Nair,a@c.in,b@c.in")
    expect put_roster(officer, "21CS001,Priya Nair,b@c.in,a@c.in").body
      == `{"students":1,"added":0,"removed":0,"changed":1}`
    expect officer.get("/colleges/nitt/students/21CS001").json_at("emails") == `["b@c.in","a@c.in"]`
  })
}

test "a new roster matches every file again" with scenarios {
  with_server(() => {
    officer = add_college("nitt")
    path = file_path(upload(officer, "Rahul Sharma.pdf"))
    expect officer.get(path).text_at("doubt") == "no_match"
    save_roster(officer, class_rows)
    expect officer.get(path).text_at("student.roll") == "21CS001"
    save_roster(officer, "{class_rows}\n21CS004,Rahul Sharma")
    expect officer.get(path).text_at("doubt") == "too_close"
    save_roster(officer, "21CS004,Rahul Sharma")
    expect officer.get(path).text_at("student.roll") == "21CS004"
  })
}

test "a file that's linked with a guess waits once a classmate shares the rest" with scenarios {
  with_server(() => {
    officer = add_college("nitt")
    put_names(officer, ["Priya S", "Rahul Nair"])
    path = file_path(upload(officer, "Priya Subramanian.pdf"))
    expect place(officer.get(path), by: :name) == "Priya S"

    put_names(officer, ["Priya S", "Rahul Nair", "Priya Menon"])
    held = officer.get(path)
    expect place(held, by: :name) == "weak_match"
    expect held.text_at("candidates.0.name") == "Priya S"
      and held.int_at("candidates.0.score") == 65
  })
}
