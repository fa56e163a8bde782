// These run many times, with a crash, a power loss or a disk fault at each step in turn.
import server/scenarios
import ../main {
  add_class, class_rows, file_path, link, place, put_roster, put_words, sent_words, shown_words,
  upload, with_server, word_rows, words_path,
}

test "whatever fails, an acknowledged file is kept, and a retry doesn't add it twice"
    with scenarios {
  set_time_limit(120s)
  with_server(() => {
    officer = add_class()
    sent = simulate(() => upload(officer, "Priya Nair.pdf"))
    if sent.end is :status(201) {
      expect officer.get("/colleges/nitt/resumes/21CS002").status() == 200
    }

    _ = upload(officer, "Priya Nair.pdf")
    expect officer.get("/colleges/nitt/students/21CS002").int_at("revisions.size") == 1
    expect officer.get("/colleges/nitt/resumes/21CS002").body == "Priya Nair.pdf"
  })
}

test "whatever fails, an acknowledged decision is kept, and a roster is all or nothing"
    with scenarios {
  set_time_limit(120s)
  with_server(() => {
    officer = add_class()
    priya = file_path(upload(officer, "Priya.pdf"))
    rahul = file_path(upload(officer, "R Sharma.pdf"))
    renumbered = class_rows.replace("21CS001", "21CS009")
    (decided, updated) =
      simulate(() => (link(officer, priya, "21CS003"), put_roster(officer, renumbered)))

    if decided.end is :status(200) {
      expect officer.get(priya).text_at("student.roll") == "21CS003"
    }

    is_updated = officer.get("/colleges/nitt/students/21CS009").status() == 200
    if updated.end is :status(200) { expect is_updated }
    expect officer.get(rahul).text_at("student.roll")
      == if is_updated { "21CS009" } else { "21CS001" }
  })
}

test "whatever fails, an acknowledged list is kept, and is all or nothing" with scenarios {
  set_time_limit(120s)
  with_server(() => {
    officer = add_class(word_rows)
    path = file_path(upload(officer, "21CS002 Infosys.pdf"))
    saved = simulate(() => put_words(officer, sent_words))
    is_kept = officer.get(words_path).body == shown_words
    if saved.end is :status(200) { expect is_kept }
    expect place(officer.get(path)) == if is_kept { "21CS002" } else { "roll_contradicts_name" }
  })
}
