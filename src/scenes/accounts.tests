// Colleges, accounts and sessions.
import server/scenarios { anonymous, as_user, kill, start }
import ../main {
  add_account, add_class, add_college, add_recruiter, file_path, link, log_in, place, upload,
  with_server,
}

test "the admin adds a college once, and it survives a crash" with scenarios {
  with_server(() => {
    (admin, college) = (log_in("boss"), `{"code":"nitt","name":"NIT Trichy"}`)
    expect anonymous().post("/colleges", college).status() == 401
    expect admin.post("/colleges", `{"code":"a/b","name":"NIT Trichy"}`).status() == 400
    expect admin.post("/colleges", college).status() == 201

    kill()
    start([])
    expect admin.post("/colleges", college).status() == 409
  })
}

test "an officer is shown their own college, and a recruiter is shown all" with scenarios {
  with_server(() => {
    (officer, _) = (add_college("nitt"), add_college("rvce"))
    expect officer.get("/colleges").json_at("colleges") == `[{"code":"nitt","name":"nitt college"}]`
    expect add_recruiter().get("/colleges").int_at("colleges.size") == 2
  })
}

test "only the admin makes accounts, and an officer's needs a college" with scenarios {
  with_server(() => {
    for other in [add_college("nitt"), add_recruiter()] {
      expect add_account(other, "eve", "recruiter").status() == 403
      expect other.get("/accounts").status() == 403
    }

    admin = log_in("boss")
    expect add_account(admin, "eve", "officer").status() == 400
    expect add_account(admin, "eve", "officer", "nowhere").status() == 400
    expect add_account(admin, "eve", "recruiter", "nitt").status() == 400
    expect add_account(admin, "rita", "recruiter").status() == 409
    expect admin.get("/accounts").int_at("accounts.size") == 2
  })
}

test "a new password ends the old sessions, and so does removal" with scenarios {
  with_server(() => {
    (before, admin) = (add_recruiter(), log_in("boss"))
    changed =
      before.post("/password", `{"old_password":"rita password","new_password":"rita's own"}`)
    after = as_user("rita").with_login(changed)
    expect before.get("/colleges").status() == 401 and after.get("/colleges").status() == 200

    id = admin.get("/accounts").text_at("accounts.0.id")
    expect admin.delete("/accounts/{id}").status() == 204
    expect after.get("/colleges").status() == 401
    expect admin.delete("/accounts/{id}").status() == 404
  })
}

test "a removed officer's decisions stay, and their name can be used again" with scenarios {
  with_server(() => {
    (other, admin) = (add_class("21CS001,Rahul Sharma"), log_in("boss"))
    id = add_account(admin, "olga", "officer", "nitt").text_at("id")
    olga = log_in("olga")
    path = file_path(upload(olga, "scan.pdf"))
    expect link(olga, path, "21CS001").status() == 200

    expect admin.delete("/accounts/{id}").status() == 204
    expect olga.get(path).status() == 401
    file = other.get(path)
    expect place(file) == "21CS001" and file.text_at("decision.officer") == "olga"
    expect add_account(admin, "olga", "officer", "nitt").status() == 201
  })
}

test "logging out ends the session" with scenarios {
  with_server(() => {
    recruiter = add_recruiter()
    expect recruiter.post("/logout", "").status() == 204
    expect recruiter.get("/colleges").status() == 401
  })
}
