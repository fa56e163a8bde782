// Built-in words, titles and whole names. The tests in src/matcher try many more of them.
import server/scenarios
import ../main {
  add_college, add_recruiter, file_path, link, link_scan, place, put_names, save_roster, upload,
  with_server,
}

test "a word that's set aside neither picks a Priya nor hides a draft" with scenarios {
  with_server(() => {
    officer = add_college("nitt")
    put_names(officer, ["Priya Nair", "Priya Verma", "Priya Sharma", "Priya Thomas", "Priya N D"])
    unclear: List<Str> = [
      "Priya CVfinal",
      "PriyaCVfinal",
      "Priya_CVupdated",
      "Priya Resumes",
      "Priya ITresume",
      "Priya Resume 2nd Jan",
    ]

    for stem in unclear {
      expect place(upload(officer, "{stem}.pdf"), by: :name) == "weak_match"
    }

    for words in ["CV", "CVdraft", "CVold", "OLDresume"] {
      _ = upload(officer, "Priya Verma {words}.pdf")
    }

    verma = officer.get("/colleges/nitt/students/21CS002")
    for at in 1..=3 {
      expect verma.json_at("revisions.{at}.marks.is_draft") == "true"
    }

    expect add_recruiter().get("/colleges/nitt/resumes/21CS002").body == "Priya Verma CV.pdf"

    initialed = upload(officer, "PriyaVfinal.pdf")
    expect place(initialed, by: :name) == "Priya Verma"
      and initialed.int_at("candidates.0.score") == 65
  })
}

fn titled_names() -> List<Str> {
  [
    "Ms. Priya Nair",
    "Ms Priya Menon",
    "MR. AMIT SHARMA",
    "Mr. Rahul Sharma",
    "Mr. Rahul Mohan Rao",
    "MS Dhoni",
  ]
}

test "a title is shown, but isn't initials" with scenarios {
  with_server(() => {
    officer = add_college("nitt")
    put_names(officer, titled_names())
    for (filename, doubt) in [
      ("21CS001 Priya M.pdf", "roll_contradicts_name"),
      ("21CS003 R Sharma.pdf", "roll_contradicts_name"),
      ("Mr Rahul.pdf", "weak_match"),
    ] {
      expect place(upload(officer, filename)) == doubt
    }

    for (filename, name, score) in [
      ("Priya Nair.pdf", "Ms. Priya Nair", 90),
      ("21CS001 Ms Priya.pdf", "Ms. Priya Nair", 140),
      ("R Sharma.pdf", "Mr. Rahul Sharma", 65),
      ("M S Dhoni.pdf", "MS Dhoni", 80),
      ("Ms Dhoni.pdf", "MS Dhoni", 80),
    ] {
      file = upload(officer, filename)
      expect place(file, by: :name) == name and file.int_at("candidates.0.score") == score
    }

    expect officer.get("/colleges/nitt/resumes").text_at("resumes.0.filename")
      == "21CS001_priya_nair.pdf"
  })
}

test "a link stays when a title comes or goes, and a title doesn't pass it on" with scenarios {
  with_server(() => {
    officer = add_college("nitt")
    path = link_scan(officer, titled_names())
    for name in ["Priya Nair", "Ms. Priya Nair"] {
      put_names(officer, [name] + titled_names()[1..])
      expect place(officer.get(path), by: :name) == name
    }

    put_names(officer, ["Priya Menon"])
    expect place(officer.get(path), by: :name) == "student_gone"
  })
}

test "Deepak's resume doesn't replace Deepa K's, and his roll number or address links it"
    with scenarios {
  with_server(() => {
    officer = add_college("nitt")
    save_roster(officer, "21CS001,Deepa K,dk@c.in,\n21CS002,Deepak Sharma,ds@c.in,")
    expect place(upload(officer, "Deepa K Resume.pdf")) == "21CS001"
    held = upload(officer, "Deepak Resume.pdf")
    expect place(held) == "weak_match"
    expect held.text_at("candidates.0.roll") == "21CS002"
      and held.int_at("candidates.0.score") == 40
    expect held.text_at("candidates.1.roll") == "21CS001"
      and held.int_at("candidates.1.score") == 25
    expect add_recruiter().get("/colleges/nitt/resumes/21CS001").body == "Deepa K Resume.pdf"

    for file in [upload(officer, "21CS002 Deepak.pdf"), upload(officer, "Deepak.pdf", "ds@c.in")] {
      expect place(file) == "21CS002" and file.int_at("candidates.0.score") == 140
    }

    expect place(upload(officer, "21CS001 Deepak.pdf")) == "roll_contradicts_name"
    expect place(upload(officer, "Deepak CV.pdf", "dk@c.in")) == "sender_disagrees"
  })
}

test "a file waits once a classmate who has its words joins, unless an officer linked it"
    with scenarios {
  with_server(() => {
    officer = add_college("nitt")
    put_names(officer, ["Deepa K"])
    (first, second) = (upload(officer, "Deepak Resume.pdf"), upload(officer, "Deepak CV.pdf"))
    for file in [first, second] {
      expect place(file) == "21CS001" and file.int_at("candidates.0.score") == 65
    }

    _ = link(officer, file_path(second), "21CS001")
    put_names(officer, ["Deepa K", "Deepak Sharma"])
    expect place(officer.get(file_path(first))) == "weak_match"
    expect place(officer.get(file_path(second))) == "21CS001"
  })
}
