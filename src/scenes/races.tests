// Requests that are under way at the same time.
import tasks
import server/scenarios { set_disk_fault, wait }
import ../main {
  Campus, add_class, add_college, class_rows, file_path, link, link_scan, long_words, mail_rows,
  place, put_roster, put_words, renumbered_rows, sent_words, shown_words, upload, with_server,
  word_rows, words_path,
}

test "when two officers send the same file at once, it's kept once" with scenarios {
  with_server(() => {
    officer = add_class()
    statuses = simulate(only: [], () => tasks.map_index(2, _ => upload(officer, "cv.pdf").status()))
    expect statuses.sorted() == [200, 201]
    expect officer.get("/colleges/nitt/files").int_at("files.size") == 1
  })
}

test "of two senders of one file at once, one stays, and both are told which" with scenarios {
  was_there = each(false, true)
  with_server(() => {
    officer = add_class(mail_rows)
    if was_there { _ = upload(officer, "Resume.pdf") }
    replies = simulate(
      only: [],
      () => tasks.map_index(2, at => upload(officer, "Resume.pdf", "p{at + 1}@c.in")),
    )

    kept = officer.get(file_path(replies[0]))
    expect kept.text_at("sender") is "p1@c.in" | "p2@c.in"
    for reply in replies { expect reply.body == kept.body }
  })
}

test "a sender isn't lost to a roster update that's under way" with scenarios {
  with_server(() => {
    officer = add_class(mail_rows)
    path = file_path(upload(officer, "Resume.pdf"))
    replies = simulate(only: [], () => tasks.map_index(2, task => match task {
      0 => put_roster(officer, renumbered_rows())
      else => upload(officer, "Resume.pdf", "p2@c.in")
    }))

    expect replies[0].status() == 200 and place(officer.get(path)) == "R2"
  })
}

// A roster update matches files before its change begins, so this tries every order of that with an
// upload and a decision.
test "an upload and a decision aren't lost to a roster update that's under way" with scenarios {
  with_server(() => {
    officer = add_class()
    earlier = file_path(upload(officer, "Priya.pdf"))
    replies = simulate(only: [], () => tasks.map_index(3, task => match task {
      0 => put_roster(officer, "21CS003,Priya Menon\n21CS004,Rahul Sharma\n21CS005,Priya")
      1 => upload(officer, "Rahul Sharma.pdf")
      else => link(officer, earlier, "21CS003")
    }))

    expect replies.map(reply => reply.status()) == [200, 201, 200]
    expect officer.get(file_path(replies[1])).text_at("student.roll") == "21CS004"
    expect officer.get(earlier).text_at("student.roll") == "21CS003"
  })
}

test "a list, a roster and a file that are sent at once all count" with scenarios {
  set_time_limit(120s)
  list_task = each(0, 1)  // so that each of the two has to start over for the other
  with_server(() => {
    officer = add_class(word_rows)
    earlier = upload(officer, "R2 Infosys.pdf")
    replies = simulate(only: [], () => tasks.map_index(3, task => {
      // One that starts over mustn't be taken for a repeat of itself.
      client = officer.with_header("idempotency-key", "request-number-{task}")
      match task {
        2 => upload(client, "R2 NITT.pdf")
        _ if task == list_task => put_words(client, sent_words)
        else => put_roster(client, "R2,Priya Menon")
      }
    }))

    expect replies.map(reply => reply.status()) == [200, 200, 201]
    expect officer.get(words_path).body == shown_words
    for file in [earlier, replies[2]] { expect place(officer.get(file_path(file))) == "R2" }
  })
}

test "of two rosters that are sent at once, the later is compared with the earlier" with scenarios {
  with_server(() => {
    officer = add_college("nitt")
    path = link_scan(officer, ["Arjun Kumar"])
    rosters: List<Str> = ["21CS001,Arjun Kumar\n21CS002,Arun Kumar", "21CS001,Arun Kumar"]
    statuses =
      simulate(only: [], () => tasks.map_index(2, at => put_roster(officer, rosters[at]).status()))
    has_closed_up = officer.get("/colleges/nitt/students").int_at("students.size") == 1
    expect statuses == [200, 200] or statuses == if has_closed_up { [409, 200] } else { [200, 409] }

    // If the roster with both was never saved, Arun Kumar is just a correction.
    closed_up = if statuses[0] == 409 { "Arun Kumar" } else { "student_gone" }
    expect place(officer.get(path), by: :name)
      == if has_closed_up { closed_up } else { "Arjun Kumar" }
  })
}

// A list that's slow to save makes the first roster start over, and the second overtakes it.
test "a roster that's overtaken by a later one is refused" with scenarios {
  is_same_as_stored = each(false, true)
  with_server(() => {
    officer = add_class()
    set_disk_fault(:slow(1s))
    replies = tasks.map_index(3, task => {
      wait([0ms, 100ms, 110ms][task])
      match task {
        0 => put_words(officer, sent_words)
        1 => put_roster(officer, "1,Om")
        else => put_roster(officer, if is_same_as_stored { class_rows } else { "2,Rahul Sharma" })
      }
    })

    expect officer.get("/colleges/nitt/students").text_at("students.0.name") == "Rahul Sharma"
    expect replies.map(reply => reply.status()) == [200, 409, 200]
    expect replies[1].text_at("error") == "superseded"
  })
}

data Replacement { campus: Campus, is_list: Bool, is_bad: Bool }
type Replacements = List<Replacement> where 3 <= it.size <= 6

test "of rosters or lists that are under way together, the last good one stays" (sent: Replacements)
    with scenarios {
  set_time_limit(120s)
  with_server(() => {
    officers = Campus.all.map(campus => add_class(word_rows, campus.name))
    marks = long_words(sent.size)
    set_disk_fault(:slow(1s), optional: true)
    replies = tasks.map_index(sent.size, at => {
      wait(50ms * at)
      Replacement { campus, is_list, is_bad } = sent[at]
      (officer, mark) = (officers[Int(campus)], if is_bad { "" } else { marks[at] })
      if is_list {
        put_words(officer, [mark], campus.name)
      } else {
        put_roster(officer, "1,{mark}", campus.name)
      }
    })

    set_disk_fault(:ok)
    for at, replacement in sent {
      Replacement { campus, is_list, is_bad } = replacement
      if is_bad {
        expect replies[at].status() == 400
      } else if sent[at + 1..].has(replacement) {
        expect replies[at].status() == 200
          or (replies[at].status() == 409 and replies[at].text_at("error") == "superseded")
      } else {
        route = if is_list { "ignored-words" } else { "students" }
        expect replies[at].status() == 200
        expect officers[Int(campus)].get("/colleges/{campus.name}/{route}").contains(marks[at])
      }
    }
  })
}
