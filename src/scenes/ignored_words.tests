// A college's list of words to set aside.
import server/scenarios { anonymous, power_loss, start }
import ../main {
  add_class, add_college, add_recruiter, file_path, link, log_in, long_words, place, put_words,
  reject, save_list, save_roster, shown_words, upload, waiting_of, with_server, word_rows,
  words_path,
}

const no_words = `{"words":[]}`

test "a list links the files that its words held, until it's cleared" with scenarios {
  with_server(() => {
    (officer, recruiter) = (add_class(word_rows), add_recruiter())
    expect officer.get(words_path).body == no_words
    held = [
      upload(officer, "21CS001 Priya Infosys.pdf"),
      upload(officer, "Priya NITT.pdf", "p1@c.in"),
      upload(officer, "scan.pdf", "p1@c.in"),
    ]

    expect held.map(file => place(file))
      == ["roll_contradicts_name", "sender_disagrees", "sender_disagrees"]

    save_list(officer)
    shown = officer.get(words_path)
    expect shown.status() == 200 and shown.body == shown_words
    for at, score in [140, 140, 100] {
      file = officer.get(file_path(held[at]))
      expect place(file) == "21CS001" and file.int_at("candidates.0.score") == score
      expect not file.contains("extra_word")
    }

    expect waiting_of(officer, "21CS001") == 0
    expect recruiter.get("/colleges/nitt/resumes/21CS001").body == "scan.pdf"

    expect put_words(officer, []).body == no_words
    for file in held { expect officer.get(file_path(file)).body == file.body }
    missing = officer.get("/colleges/nitt/students?missing=true")
    expect missing.text_at("students.0.roll") == "21CS001"
      and missing.int_at("students.0.waiting") == 2
  })
}

test "a later upload has the listed words set aside, and no others" with scenarios {
  with_server(() => {
    officer = add_class(word_rows)
    save_list(officer)
    for (filename, score) in [("PriyaMenonNITT.pdf", 90), ("21CS002-INFOSYS-v2.pdf", 100)] {
      file = upload(officer, filename)
      expect place(file) == "21CS002" and file.int_at("candidates.0.score") == score
    }

    for (filename, doubt) in [
      ("21CS002 Infosystems.pdf", "roll_contradicts_name"),
      ("21CS002 Wipro.pdf", "roll_contradicts_name"),
      ("Priya NITT.pdf", "weak_match"),
      ("Infosys.pdf", "no_match"),
    ] {
      expect place(upload(officer, filename)) == doubt
    }
  })
}

test "a list undoes a link whose lead came from one of its words" with scenarios {
  with_server(() => {
    officer = add_class(word_rows)
    before = upload(officer, "Rahul Kumar Software.pdf")
    expect place(before) == "21CS003"
    expect before.int_at("candidates.0.score") == 70 and before.int_at("candidates.1.score") == 40

    save_list(officer)
    after = officer.get(file_path(before))
    expect place(after) == "too_close"
    expect after.int_at("candidates.0.score") == 90 and after.int_at("candidates.1.score") == 80
    expect after.json_at("candidates") == upload(officer, "Rahul Kumar.pdf").json_at("candidates")
  })
}

test "a list survives a restart, and a later roster uses it" with scenarios {
  has_roster = each(true, false)
  with_server(() => {
    officer = if has_roster { add_class(word_rows) } else { add_college("nitt") }
    save_list(officer)
    file = upload(officer, "21CS002 Infosys.pdf")
    expect place(file) == if has_roster { "21CS002" } else { "no_match" }

    power_loss()
    start([])
    save_roster(officer, word_rows)
    expect place(officer.get(file_path(file))) == "21CS002"
    expect officer.get(words_path).body == shown_words
  })
}

test "a list leaves an officer's decisions alone" with scenarios {
  with_server(() => {
    officer = add_class(word_rows)
    rejected = file_path(upload(officer, "21CS002 Infosys.pdf"))
    linked = file_path(upload(officer, "21CS001 NITT.pdf"))
    _ = reject(officer, rejected)
    _ = link(officer, linked, "21CS003")
    save_list(officer)
    expect officer.get(rejected).text_at("status") == "rejected"
    expect place(officer.get(linked)) == "21CS003"
  })
}

test "a list leaves an officer's link where the last roster put it" with scenarios {
  (rows, expected) = each(
    ("21CS001,Priya K Nair,,", "21CS001"),
    ("21CS001,Priya K Nair,,\n21CS009,Priya Nair,,", "student_gone"),
    ("21CS009,Priya Nair,p1@c.in,", "21CS009"),
  )

  with_server(() => {
    officer = add_class(word_rows)
    path = file_path(upload(officer, "scan.pdf"))
    _ = link(officer, path, "21CS001")
    save_roster(officer, rows)
    expect place(officer.get(path)) == expected
    save_list(officer)
    expect place(officer.get(path)) == expected
  })
}

test "a bad list is refused, and changes nothing" with scenarios {
  with_server(() => {
    officer = add_class(word_rows)
    save_list(officer)
    bad_words: List<Text> = ["a", "Tata Steel", "3M", "", "a".repeat(41)]
    bad_bodies: List<Str> = [`{}`, `{"words":null}`, `{"words":"nitt"}`, `{"words":[3]}`, `[`]
    refusals = bad_words.map(word => put_words(officer, ["Wipro", word]))
      + [201, 2000].map(count => put_words(officer, long_words(count)))
      + bad_bodies.map(body => officer.put(words_path, body))
    for refused in refusals {
      expect refused.status() == 400 and refused.text_at("error") == "bad_words"
    }

    expect officer.get(words_path).body == shown_words
    expect put_words(officer, long_words(200)).int_at("words.size") == 200
  })
}

test "a list is its own college's, and only its officers see or change it" with scenarios {
  with_server(() => {
    (officer, other) = (add_class(word_rows), add_class(word_rows, "rvce"))
    earlier = upload(other, "21CS001 Infosys.pdf", college: "rvce")
    save_list(officer)
    expect other.get("/colleges/rvce/ignored-words").body == no_words
    expect other.get("/colleges/rvce/files/{earlier.text_at("id")}").body == earlier.body
    expect place(upload(other, "21CS002 Infosys.pdf", college: "rvce")) == "roll_contradicts_name"

    for (outsider, status) in [
      (other, 404),
      (add_recruiter(), 403),
      (log_in("boss"), 403),
      (anonymous(), 401),
    ] {
      expect outsider.get(words_path).status() == status
      expect put_words(outsider, ["Wipro"]).status() == status
      expect put_words(outsider, ["3M"]).status() == status
    }

    expect officer.get(words_path).body == shown_words
  })
}
