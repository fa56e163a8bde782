// These tests run the real server on a simulated network, disk and clock.
import json
import server/scenarios { Reply, TestClient, anonymous, as_user, kill, start }

const admin_settings: List<Text> = ["ADMIN_NAME=boss", "ADMIN_PASSWORD=boss password"]

fn with_server(scene: fn()) { scenarios.run(main, settings: admin_settings, scene) }

fn log_in(name: Str) -> TestClient {
  as_user(name)
    .with_login(anonymous().post("/login", "name={name}&password={name}+password", :form))
}

fn add_account(admin: TestClient, name: Str, role: Str, college: Str? = none) -> Reply {
  var body = json.object().put("name", name).put("password", "{name} password").put("role", role)
  if college is some(code) { body = body.put("college", code) }
  admin.post("/accounts", body.finish())
}

// Adds a college, and returns its officer.
fn add_college(code: Str) -> TestClient {
  admin = log_in("boss")
  college = json.object().put("code", code).put("name", "{code} college").finish()
  expect admin.post("/colleges", college).status() == 201
  expect add_account(admin, "{code}_officer", "officer", code).status() == 201
  log_in("{code}_officer")
}

fn add_recruiter() -> TestClient {
  expect add_account(log_in("boss"), "rita", "recruiter").status() == 201
  log_in("rita")
}

test "the admin adds a college once, and it survives a crash" with scenarios {
  with_server(() => {
    (admin, college) = (log_in("boss"), `{"code":"nitt","name":"NIT Trichy"}`)
    expect anonymous().post("/colleges", college).status() == 401
    expect admin.post("/colleges", `{"code":"a/b","name":"NIT Trichy"}`).status() == 400
    expect admin.post("/colleges", college).status() == 201

    kill()
    start([])
    expect admin.post("/colleges", college).status() == 409
  })
}

test "an officer is shown their own college, and a recruiter is shown all" with scenarios {
  with_server(() => {
    (officer, _) = (add_college("nitt"), add_college("rvce"))
    expect officer.get("/colleges").json_at("colleges") == `[{"code":"nitt","name":"nitt college"}]`
    expect add_recruiter().get("/colleges").int_at("colleges.size") == 2
  })
}

test "only the admin makes accounts, and an officer's needs a college" with scenarios {
  with_server(() => {
    for other in [add_college("nitt"), add_recruiter()] {
      expect add_account(other, "eve", "recruiter").status() == 403
      expect other.get("/accounts").status() == 403
    }

    admin = log_in("boss")
    expect add_account(admin, "eve", "officer").status() == 400
    expect add_account(admin, "eve", "officer", "nowhere").status() == 400
    expect add_account(admin, "eve", "recruiter", "nitt").status() == 400
    expect add_account(admin, "rita", "recruiter").status() == 409
    expect admin.get("/accounts").int_at("accounts.size") == 2
  })
}

test "a new password ends the old sessions, and so does removal" with scenarios {
  with_server(() => {
    (before, admin) = (add_recruiter(), log_in("boss"))
    changed =
      before.post("/password", `{"old_password":"rita password","new_password":"rita's own"}`)
    after = as_user("rita").with_login(changed)
    expect before.get("/colleges").status() == 401 and after.get("/colleges").status() == 200

    id = admin.get("/accounts").text_at("accounts.0.id")
    expect admin.delete("/accounts/{id}").status() == 204
    expect after.get("/colleges").status() == 401
    expect admin.delete("/accounts/{id}").status() == 404
  })
}
