// These tests run the real server on a simulated network, disk and clock.
import server/scenarios { TestClient, anonymous, as_user, kill, start }

const admin_settings: List<Text> = ["ADMIN_NAME=boss", "ADMIN_PASSWORD=boss password"]

fn with_server(scene: fn()) { scenarios.run(main, settings: admin_settings, scene) }

fn log_in(name: Str) -> TestClient {
  as_user(name)
    .with_login(anonymous().post("/login", "name={name}&password={name}+password", :form))
}

test "the admin adds a college once, and it survives a crash" with scenarios {
  with_server(() => {
    (admin, college) = (log_in("boss"), `{"code":"nitt","name":"NIT Trichy"}`)
    expect anonymous().post("/colleges", college).status() == 401
    expect admin.post("/colleges", `{"code":"a/b","name":"NIT Trichy"}`).status() == 400
    expect admin.post("/colleges", college).status() == 201

    kill()
    start([])
    expect admin.post("/colleges", college).status() == 409
  })
}
