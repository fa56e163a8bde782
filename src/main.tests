// What the scenes in src/scenes share. They run the real server on a simulated network, disk and
// clock.
import json
import server/scenarios { Reply, TestClient, anonymous, as_user }

const admin_settings: List<Text> = ["ADMIN_NAME=boss", "ADMIN_PASSWORD=boss password"]

pub fn with_server(scene: fn()) { scenarios.run(main, settings: admin_settings, scene) }

// Accounts and colleges.

pub fn log_in(name: Str) -> TestClient {
  as_user(name)
    .with_login(anonymous().post("/login", "name={name}&password={name}+password", :form))
}

pub fn add_account(admin: TestClient, name: Str, role: Str, college: Str? = none) -> Reply {
  var body = json.object().put("name", name).put("password", "{name} password").put("role", role)
  if college is some(code) { body = body.put("college", code) }
  admin.post("/accounts", body.finish())
}

// Adds a college, and returns its officer.
pub fn add_college(code: Str) -> TestClient {
  admin = log_in("boss")
  college = json.object().put("code", code).put("name", "{code} college").finish()
  expect admin.post("/colleges", college).status() == 201
  expect add_account(admin, "{code}_officer", "officer", code).status() == 201
  log_in("{code}_officer")
}

pub fn add_recruiter() -> TestClient {
  expect add_account(log_in("boss"), "rita", "recruiter").status() == 201
  log_in("rita")
}

pub type Campus = nitt | rvce

// Rosters.

pub const class_rows = "21CS001,Rahul Sharma\n21CS002,Priya Nair\n21CS003,Priya Menon"

pub const mail_rows = """
  21CS001,Priya Nair,p1@c.in,priya@g.com
  21CS002,Priya Nair,P2@C.in,NA
  21CS003,Rahul Kumar Singh,rks@c.in,home@g.com
  21CS004,Rahul Kumar,rk@c.in,home@g.com
  """

// The same students, with no addresses.
pub const plain_rows = """
  21CS001,Priya Nair
  21CS002,Priya Nair
  21CS003,Rahul Kumar Singh
  21CS004,Rahul Kumar
  """

// The same students and addresses, with the roll numbers R1 to R4.
pub fn renumbered_rows() -> Text { mail_rows.replace("21CS00", "R") }

pub const word_rows = """
  21CS001,Priya Nair,p1@c.in
  21CS002,Priya Menon,
  21CS003,Rahul Kumar,
  21CS004,Rahul Kumar Singh,
  """

const headings: List<Text> = ["Roll No", "Name", "Email ID", "Personal E-mail"]

// Each row has a roll number, a name and up to two cells for addresses.
pub fn put_roster(officer: TestClient, rows: Str, college: Str = "nitt") -> Reply {
  heading = headings[..rows.lines()[0].split(',').count()].join(",")
  officer.put("/colleges/{college}/roster", "{heading}\n{rows}", :text)
}

pub fn save_roster(officer: TestClient, rows: Str, college: Str = "nitt") {
  expect put_roster(officer, rows, college).status() == 200
}

// Adds a college with this roster, and returns its officer.
pub fn add_class(rows: Str = class_rows, college: Str = "nitt") -> TestClient {
  officer = add_college(college)
  save_roster(officer, rows, college)
  officer
}

// Numbers the students from 21CS001, in this order.
pub fn put_names(officer: TestClient, names: [Str]) {
  rows = List.filled_by(names.size, at => "21CS{(at + 1).zero_pad(3)},{names[at]}")
  save_roster(officer, rows.join("\n"))
}

// Files and decisions.

// Unless it's given, a file's content is its name.
pub fn upload(
  officer: TestClient,
  filename: Str,
  sender: Str? = none,
  content: Str? = none,
  college: Str = "nitt",
) -> Reply {
  var query = "name={filename.percent_encode()}"
  if sender is some(text) { query.add("&sender={text.percent_encode()}") }
  officer.call_with_bytes("POST", "/colleges/{college}/files?{query}", content else filename)
}

pub fn file_path(reply: Reply) -> Text { "/colleges/nitt/files/{reply.text_at("id")}" }

pub type StudentField = roll | name

// The student that a file is linked to, or why it's in review.
pub fn place(file: Reply, by: StudentField = :roll) -> Text {
  file.text_at(if file.text_at("status") == "review" { "doubt" } else { "student.{by}" })
}

pub fn waiting_of(officer: TestClient, roll: Str) -> Int {
  officer.get("/colleges/nitt/students/{roll}").int_at("waiting")
}

pub fn link(officer: TestClient, path: Str, roll: Str) -> Reply {
  officer.put("{path}/decision", json.object().put("action", "link").put("roll", roll).finish())
}

pub fn reject(officer: TestClient, path: Str) -> Reply {
  officer.put("{path}/decision", `{"action":"reject"}`)
}

// Uploads this roster and scan.pdf, links the file to the first student, and returns its path.
pub fn link_scan(officer: TestClient, names: [Str]) -> Text {
  put_names(officer, names)
  path = file_path(upload(officer, "scan.pdf"))
  expect link(officer, path, "21CS001").text_at("student.name") == names[0]
  path
}

// Lists of ignored words.

pub const words_path = "/colleges/nitt/ignored-words"
pub const sent_words: List<Text> = ["NITT", "Infosys", "scan", "nitt", "Software"]
pub const shown_words = `{"words":["infosys","nitt","scan","software"]}`

pub fn put_words(officer: TestClient, words: [Text], college: Str = "nitt") -> Reply {
  officer.put("/colleges/{college}/ignored-words", json.object().put("words", words).finish())
}

pub fn save_list(officer: TestClient) {
  saved = put_words(officer, sent_words)
  expect saved.status() == 200 and saved.body == shown_words
}

// Different words of 40 letters.
pub fn long_words(count: Size) -> List<Text> {
  List.filled_by(count, at => at.to_radix(2, 40).replace("0", "a").replace("1", "b"))
}
