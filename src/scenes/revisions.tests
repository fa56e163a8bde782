// Which of a student's files the recruiter gets.
import server/scenarios { kill, start, wait }
import ../main {
  add_class, add_college, add_recruiter, file_path, link, place, put_names, reject, upload,
  with_server,
}

test "revisions are grouped, and students with none are listed" with scenarios {
  with_server(() => {
    officer = add_class()
    final = file_path(upload(officer, "Rahul Sharma final.pdf"))
    for filename in ["21CS001 v2.pdf", "RSharma.pdf", "Priya.pdf"] { _ = upload(officer, filename) }

    rahul = officer.get("/colleges/nitt/students/21CS001")
    expect rahul.int_at("revisions.size") == 3
    expect rahul.text_at("revisions.0.filename") == "Rahul Sharma final.pdf"
    expect rahul.json_at("revisions.0.is_current") == "true"
      and rahul.json_at("revisions.1.is_current") == "false"
    _ = reject(officer, final)
    expect officer.get("/colleges/nitt/students/21CS001").text_at("revisions.0.filename")
      == "21CS001 v2.pdf"

    // A doubtful file isn't anyone's resume yet.
    missing = officer.get("/colleges/nitt/students?missing=true")
    expect missing.int_at("students.size") == 2 and not missing.contains("Rahul")
    expect officer.get("/colleges/nitt/students?missing=false").json_at("students")
      == `[{"roll":"21CS001","name":"Rahul Sharma","revisions":2,"emails":[],"waiting":0}]`
    expect officer.get("/colleges/nitt/students/21CS099").status() == 404
  })
}

test "a recruiter gets one current resume for each student, and no other file" with scenarios {
  with_server(() => {
    (officer, recruiter) = (add_class(), add_recruiter())
    _ = upload(officer, "Rahul Sharma v2.PDF")
    older = file_path(upload(officer, "21CS001 v1.docx"))
    doubtful = file_path(upload(officer, "21CS002 Priya Menon.exe"))

    listed = recruiter.get("/colleges/nitt/resumes")
    expect listed.int_at("resumes.size") == 1
    resume = recruiter.get(listed.text_at("resumes.0.download"))
    expect resume.body == "Rahul Sharma v2.PDF"
    expect resume.header("content-disposition").contains("21CS001_rahul_sharma.pdf")
    for roll in ["21CS002", "21CS003", "21CS099"] {
      expect recruiter.get("/colleges/nitt/resumes/{roll}").status() == 404
    }

    for path in [older, "{doubtful}/content", "/colleges/nitt/files"] {
      expect recruiter.get(path).status() == 403
    }

    _ = link(officer, doubtful, "21CS003")
    expect recruiter.get("/colleges/nitt/resumes").text_at("resumes.1.filename")
      == "21CS003_priya_menon"
    expect recruiter.get("/colleges/nowhere/resumes").status() == 404
    expect add_college("rvce").get("/colleges/nitt/resumes/21CS001").status() == 404
  })
}

test "a resume that's sent on a later day replaces an old final one" with scenarios {
  with_server(() => {
    officer = add_class()
    _ = upload(officer, "Rahul Sharma final.pdf")
    wait(24h)
    _ = upload(officer, "Rahul Sharma.pdf")

    // Sending the old file again doesn't make it new.
    wait(24h)
    _ = upload(officer, "Rahul Sharma final.pdf")
    expect add_recruiter().get("/colleges/nitt/resumes/21CS001").body == "Rahul Sharma.pdf"
  })
}

test "the day of a date doesn't outrank a version" with scenarios {
  with_server(() => {
    officer = add_class()
    dated: List<Str> = [
      "Resume 28th Dec 2026",
      "Resume 5th Jan 2027",
      "Resume 28-12",
      "Resume 28-12-26 10.30",
      "Resume28 Dec",
      "rev 28 Dec",
    ]

    _ = upload(officer, "Rahul Sharma Resume v2.pdf")
    for words in dated { _ = upload(officer, "Rahul Sharma {words}.pdf") }
    expect add_recruiter().get("/colleges/nitt/resumes/21CS001").body
      == "Rahul Sharma Resume v2.pdf"
    rahul = officer.get("/colleges/nitt/students/21CS001")
    for at in 1..=dated.size { expect rahul.int_at("revisions.{at}.marks.version") == 0 }
  })
}

test "a year after an apostrophe does outrank a version" with scenarios {
  with_server(() => {
    officer = add_class("21CS001,Rahul Sharma")
    for words in ["Resume'27", "Resume v2"] { _ = upload(officer, "Rahul Sharma {words}.pdf") }
    rahul = officer.get("/colleges/nitt/students/21CS001")
    for at, version in [27, 2] {
      expect rahul.int_at("revisions.{at}.marks.version") == version
    }

    expect add_recruiter().get("/colleges/nitt/resumes/21CS001").body
      == "Rahul Sharma Resume'27.pdf"
  })
}

// What's proved of this is about ids. Twenty of them take a hex counter past its first digit.
test "of revisions that are otherwise alike, the last to come is current" with scenarios {
  with_server(() => {
    officer = add_class()
    for number in 1..=20 {
      if number == 10 {
        kill()
        start([])
      }

      _ = upload(officer, "Rahul Sharma.pdf", content: "revision {number}")
      expect officer.get("/colleges/nitt/resumes/21CS001").body == "revision {number}"
    }
  })
}

test "another paper replaces a resume only if an officer links it" with scenarios {
  with_server(() => {
    (officer, recruiter) = (add_college("nitt"), add_recruiter())
    put_names(officer, ["Rahul Sharma", "Priya Nair"])
    _ = upload(officer, "Rahul Sharma.pdf")
    filenames: List<Str> = [
      "Rahul Sharma marksheet.pdf",
      "Rahul_Sharma_Mark_Sheets.pdf",
      "RahulSharmaCoverLetter.docx",
      "Rahul Sharma PHOTO.jpg",
      "._Rahul Sharma Resume.pdf",
      "~$21CS001.docx",
    ]

    papers = filenames.map(filename => upload(officer, filename))
    expect recruiter.get("/colleges/nitt/resumes/21CS001").body == "Rahul Sharma.pdf"
    for paper in papers {
      expect place(paper, by: :name) == "not_a_resume"
      expect paper.text_at("candidates.0.name") == "Rahul Sharma"
    }

    expect reject(officer, file_path(papers[3])).text_at("status") == "rejected"
    expect place(link(officer, file_path(papers[0]), "21CS001"), by: :name) == "Rahul Sharma"
    expect recruiter.get("/colleges/nitt/resumes/21CS001").body == "Rahul Sharma marksheet.pdf"
    put_names(officer, ["Rahul Sharma", "Priya Nair"])
    kill()
    start([])
    expect recruiter.get("/colleges/nitt/resumes/21CS001").body == "Rahul Sharma marksheet.pdf"

    expect place(officer.delete("{file_path(papers[0])}/decision"), by: :name) == "not_a_resume"
    expect recruiter.get("/colleges/nitt/resumes/21CS001").body == "Rahul Sharma.pdf"
  })
}
