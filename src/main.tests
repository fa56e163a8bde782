// These tests run the real server on a simulated network, disk and clock.
import json
import server/scenarios { Reply, TestClient, anonymous, as_user, kill, start }

const admin_settings: List<Text> = ["ADMIN_NAME=boss", "ADMIN_PASSWORD=boss password"]

fn with_server(scene: fn()) { scenarios.run(main, settings: admin_settings, scene) }

fn log_in(name: Str) -> TestClient {
  as_user(name)
    .with_login(anonymous().post("/login", "name={name}&password={name}+password", :form))
}

fn add_account(admin: TestClient, name: Str, role: Str, college: Str? = none) -> Reply {
  var body = json.object().put("name", name).put("password", "{name} password").put("role", role)
  if college is some(code) { body = body.put("college", code) }
  admin.post("/accounts", body.finish())
}

// Adds a college, and returns its officer.
fn add_college(code: Str) -> TestClient {
  admin = log_in("boss")
  college = json.object().put("code", code).put("name", "{code} college").finish()
  expect admin.post("/colleges", college).status() == 201
  expect add_account(admin, "{code}_officer", "officer", code).status() == 201
  log_in("{code}_officer")
}

fn add_recruiter() -> TestClient {
  expect add_account(log_in("boss"), "rita", "recruiter").status() == 201
  log_in("rita")
}

test "the admin adds a college once, and it survives a crash" with scenarios {
  with_server(() => {
    (admin, college) = (log_in("boss"), `{"code":"nitt","name":"NIT Trichy"}`)
    expect anonymous().post("/colleges", college).status() == 401
    expect admin.post("/colleges", `{"code":"a/b","name":"NIT Trichy"}`).status() == 400
    expect admin.post("/colleges", college).status() == 201

    kill()
    start([])
    expect admin.post("/colleges", college).status() == 409
  })
}

test "an officer is shown their own college, and a recruiter is shown all" with scenarios {
  with_server(() => {
    (officer, _) = (add_college("nitt"), add_college("rvce"))
    expect officer.get("/colleges").json_at("colleges") == `[{"code":"nitt","name":"nitt college"}]`
    expect add_recruiter().get("/colleges").int_at("colleges.size") == 2
  })
}

test "only the admin makes accounts, and an officer's needs a college" with scenarios {
  with_server(() => {
    for other in [add_college("nitt"), add_recruiter()] {
      expect add_account(other, "eve", "recruiter").status() == 403
      expect other.get("/accounts").status() == 403
    }

    admin = log_in("boss")
    expect add_account(admin, "eve", "officer").status() == 400
    expect add_account(admin, "eve", "officer", "nowhere").status() == 400
    expect add_account(admin, "eve", "recruiter", "nitt").status() == 400
    expect add_account(admin, "rita", "recruiter").status() == 409
    expect admin.get("/accounts").int_at("accounts.size") == 2
  })
}

test "a new password ends the old sessions, and so does removal" with scenarios {
  with_server(() => {
    (before, admin) = (add_recruiter(), log_in("boss"))
    changed =
      before.post("/password", `{"old_password":"rita password","new_password":"rita's own"}`)
    after = as_user("rita").with_login(changed)
    expect before.get("/colleges").status() == 401 and after.get("/colleges").status() == 200

    id = admin.get("/accounts").text_at("accounts.0.id")
    expect admin.delete("/accounts/{id}").status() == 204
    expect after.get("/colleges").status() == 401
    expect admin.delete("/accounts/{id}").status() == 404
  })
}

fn put_roster(officer: TestClient, college: Str, rows: Str) -> Reply {
  officer.put("/colleges/{college}/roster", "roll,name\n{rows}", :text)
}

test "a new roster replaces the last, and a bad one changes nothing" with scenarios {
  with_server(() => {
    officer = add_college("nitt")
    expect put_roster(officer, "nitt", "1,Om\n2,Anu\n3,Ravi").int_at("added") == 3
    changed = put_roster(officer, "nitt", "1,Om\n2,Anu K\n4,Zoya")
    expect changed.body == `{"students":3,"added":1,"removed":1,"changed":1}`
    refused = put_roster(officer, "nitt", "5,Dev\n5,Ira")
    expect refused.status() == 400
    expect refused.text_at("message") == "line 3: the roll number is also on line 2"

    first = officer.get("/colleges/nitt/students?limit=2")
    expect first.text_at("students.1.name") == "Anu K"
    rest = officer.get("/colleges/nitt/students?from={first.text_at("next")}")
    expect rest.int_at("students.size") == 1 and rest.text_at("students.0.name") == "Zoya"
  })
}

test "only a college's officers see or change its roster" with scenarios {
  with_server(() => {
    _ = add_college("nitt")
    for (other, status) in [
      (add_college("rvce"), 404),
      (add_recruiter(), 403),
      (log_in("boss"), 403),
    ] {
      expect put_roster(other, "nitt", "1,Om").status() == status
      expect other.get("/colleges/nitt/students").status() == status
    }
  })
}
