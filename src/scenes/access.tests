// Who may use each route, and that no reply gives away what its caller may not see.
import server/access_test { Customer }
import server/request_search
import server/scenarios { anonymous }
import server/two_worlds
import ../main {
  add_account, add_class, add_college, add_recruiter, class_rows, file_path, link, log_in,
  mail_rows, plain_rows, put_roster, put_words, reject, save_list, save_roster, sent_words, upload,
  with_server,
}

test "anyone can ask whether the server is up" with scenarios {
  with_server(() => { expect anonymous().get("/healthz").status() == 200 })
}

test "only a college's officers see or change its roster" with scenarios {
  with_server(() => {
    _ = add_college("nitt")
    for (other, status) in [
      (add_college("rvce"), 404),
      (add_recruiter(), 403),
      (log_in("boss"), 403),
    ] {
      expect put_roster(other, "1,Om").status() == status
      expect other.get("/colleges/nitt/students").status() == status
    }
  })
}

test "a file never matches another college's student" with scenarios {
  with_server(() => {
    (officer, other) = (add_class(), add_college("rvce"))
    save_roster(other, "1RV21CS001,Zoya Khan", "rvce")
    theirs = upload(other, "21CS001 Rahul Sharma.pdf", college: "rvce")
    expect theirs.text_at("status") == "review" and theirs.int_at("candidates.size") == 0
    expect upload(other, "Rahul Sharma.pdf").status() == 404

    save_roster(officer, class_rows)
    expect officer.get("/colleges/nitt/files").int_at("files.size") == 0
    expect officer.get(file_path(theirs)).status() == 404
    expect other.get("/colleges/rvce/files?status=review").int_at("files.size") == 1
  })
}

test "a file can't be given to another college's student, or by its officer" with scenarios {
  with_server(() => {
    (officer, other) = (add_class(), add_college("rvce"))
    save_roster(other, "1RV21CS001,Zoya Khan", "rvce")
    path = file_path(upload(officer, "Zoya Khan.pdf"))
    expect link(officer, path, "1RV21CS001").status() == 422
    expect link(other, path, "1RV21CS001").status() == 404
    expect link(other, path.replace("nitt", "rvce"), "1RV21CS001").status() == 404
    expect link(add_recruiter(), path, "21CS001").status() == 403
  })
}

test "the admin can use a recruiter's routes, and not an officer's" with scenarios {
  with_server(() => {
    (officer, admin) = (add_class(), log_in("boss"))
    path = file_path(upload(officer, "Priya Nair.pdf"))
    expect admin.get("/colleges").int_at("colleges.size") == 1
    expect admin.get("/colleges/nitt/resumes/21CS002").body == "Priya Nair.pdf"
    expect admin.get(path).status() == 403 and reject(admin, path).status() == 403
  })
}

// A customer is a college. The next two tests find each route by themselves.
fn set_up_customer(name: Str) -> Customer {
  (officer, admin) = (add_college(name), log_in("boss"))
  spare_id = add_account(admin, "{name}_spare", "officer", name).text_at("id")
  save_roster(officer, "21CS001,{name} Sharma\n21CS002,{name} Nair", name)
  _ = put_words(officer, sent_words, name)
  _ = upload(officer, "21CS001 {name}.pdf", college: name)
  doubtful = upload(officer, "{name}.pdf", college: name).text_at("id")
  _ = link(officer, "/colleges/{name}/files/{doubtful}", "21CS002")
  Customer {
    people: [officer],
    staff: [admin],
    staff_only: ["POST /colleges", "/accounts/*"],
    leavers: [(log_in("{name}_spare"), admin.new_request("DELETE", "/accounts/{spare_id}", ""))],
  }
}

test "each route keeps colleges apart" with scenarios {
  set_time_limit(5m)

  // A filename isn't an id. An officer who sends one that another college has used sees it again in
  // their own files, because they sent it.
  access_test.run(with_server, set_up_customer, [
    :shared_input("POST /colleges/:college/files", "name"),
  ])
}

test "no sequence of requests breaks a rule" (seed: request_search.Seed) with scenarios {
  set_time_limit(5m)
  request_search.run(with_server, seed, set_up_customer)
}

// The next two tests compare all that an outsider is sent, with a secret and without it. Only the
// admin can remove an account, and that route reads no college's rows.
test "an officer can't tell what another college has" with scenarios {
  set_time_limit(5m)
  two_worlds.run(with_server, except: ["DELETE /accounts/:id"], scene: worlds => {
    (officer, outsider) = (add_class(), add_college("rvce"))
    held = file_path(upload(officer, "Priya.pdf"))
    save_roster(outsider, class_rows, "rvce")
    _ = worlds.secretly(owner: officer, outsiders: [outsider, anonymous()], () => {
      save_roster(officer, "{class_rows}\n21CS004,Rahul Sharma")
      _ = link(officer, held, "21CS002")
      save_list(officer)
      upload(officer, "Rahul Sharma.pdf")
    })

    // It has the same name and content as the other college's.
    _ = upload(outsider, "Rahul Sharma.pdf", college: "rvce")
    _ = upload(outsider, "21CS002 Infosys.pdf", college: "rvce")
  })
}

test "a recruiter can't tell what anyone's address is, or which words are listed" with scenarios {
  set_time_limit(5m)
  two_worlds.run(with_server, except: ["DELETE /accounts/:id"], scene: worlds => {
    (officer, recruiter) = (add_college("nitt"), add_recruiter())
    save_roster(officer, plain_rows)
    _ = upload(officer, "21CS002.pdf")
    _ = worlds.secretly(owner: officer, outsiders: [recruiter], () => {
      save_roster(officer, mail_rows)
      save_list(officer)
      upload(officer, "21CS002.pdf", "p2@c.in")
    })

    worlds.also_get(["/colleges/nitt/resumes?limit=1", "/colleges/nitt/resumes/21CS002"])
  })
}

test "a recruiter can't tell that there's a doubtful, rejected or older file" with scenarios {
  set_time_limit(5m)
  two_worlds.run(with_server, except: ["DELETE /accounts/:id"], scene: worlds => {
    (officer, recruiter) = (add_class(), add_recruiter())
    _ = upload(officer, "Rahul Sharma v2.pdf")
    _ = worlds.secretly(owner: officer, outsiders: [recruiter], () => {
      _ = upload(officer, "Rahul Sharma v1.pdf")
      _ = reject(officer, file_path(upload(officer, "Priya Nair.pdf")))
      upload(officer, "21CS001 Priya Nair final.pdf")
    })

    worlds.also_get(["/colleges/nitt/resumes?limit=1", "/colleges/nitt/resumes/21CS002"])
  })
}
