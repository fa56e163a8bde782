// What the scenes in src/scenes share. They run the real server on a simulated network, disk and
// clock.
import json
import tasks
import server/scenarios {
  Reply, TestClient, anonymous, as_user, power_loss, set_disk_fault, start, wait,
}

const admin_settings: List<Text> = ["ADMIN_NAME=boss", "ADMIN_PASSWORD=boss password"]

pub fn with_server(scene: fn()) { scenarios.run(main, settings: admin_settings, scene) }

// Accounts and colleges.

pub fn log_in(name: Str) -> TestClient {
  as_user(name)
    .with_login(anonymous().post("/login", "name={name}&password={name}+password", :form))
}

pub fn add_account(admin: TestClient, name: Str, role: Str, college: Str? = none) -> Reply {
  var body = json.object().put("name", name).put("password", "{name} password").put("role", role)
  if college is some(code) { body = body.put("college", code) }
  admin.post("/accounts", body.finish())
}

// Adds a college, and returns its officer.
pub fn add_college(code: Str) -> TestClient {
  admin = log_in("boss")
  college = json.object().put("code", code).put("name", "{code} college").finish()
  expect admin.post("/colleges", college).status() == 201
  expect add_account(admin, "{code}_officer", "officer", code).status() == 201
  log_in("{code}_officer")
}

pub fn add_recruiter() -> TestClient {
  expect add_account(log_in("boss"), "rita", "recruiter").status() == 201
  log_in("rita")
}

type Campus = nitt | rvce

// Rosters.

pub const class_rows = "21CS001,Rahul Sharma\n21CS002,Priya Nair\n21CS003,Priya Menon"

pub const mail_rows = """
  21CS001,Priya Nair,p1@c.in,priya@g.com
  21CS002,Priya Nair,P2@C.in,NA
  21CS003,Rahul Kumar Singh,rks@c.in,home@g.com
  21CS004,Rahul Kumar,rk@c.in,home@g.com
  """

// The same students, with no addresses.
pub const plain_rows = """
  21CS001,Priya Nair
  21CS002,Priya Nair
  21CS003,Rahul Kumar Singh
  21CS004,Rahul Kumar
  """

// The same students and addresses, with the roll numbers R1 to R4.
pub fn renumbered_rows() -> Text { mail_rows.replace("21CS00", "R") }

pub const word_rows = """
  21CS001,Priya Nair,p1@c.in
  21CS002,Priya Menon,
  21CS003,Rahul Kumar,
  21CS004,Rahul Kumar Singh,
  """

const headings: List<Text> = ["Roll No", "Name", "Email ID", "Personal E-mail"]

// Each row has a roll number, a name and up to two cells for addresses.
pub fn put_roster(officer: TestClient, rows: Str, college: Str = "nitt") -> Reply {
  heading = headings[..rows.lines()[0].split(',').count()].join(",")
  officer.put("/colleges/{college}/roster", "{heading}\n{rows}", :text)
}

pub fn save_roster(officer: TestClient, rows: Str, college: Str = "nitt") {
  expect put_roster(officer, rows, college).status() == 200
}

// Adds a college with this roster, and returns its officer.
pub fn add_class(rows: Str = class_rows, college: Str = "nitt") -> TestClient {
  officer = add_college(college)
  save_roster(officer, rows, college)
  officer
}

// Numbers the students from 21CS001, in this order.
pub fn put_names(officer: TestClient, names: [Str]) {
  rows = List.filled_by(names.size, at => "21CS{(at + 1).zero_pad(3)},{names[at]}")
  save_roster(officer, rows.join("\n"))
}

// Files and decisions.

// Unless it's given, a file's content is its name.
pub fn upload(
  officer: TestClient,
  filename: Str,
  sender: Str? = none,
  content: Str? = none,
  college: Str = "nitt",
) -> Reply {
  var query = "name={filename.percent_encode()}"
  if sender is some(text) { query.add("&sender={text.percent_encode()}") }
  officer.call_with_bytes("POST", "/colleges/{college}/files?{query}", content else filename)
}

pub fn file_path(reply: Reply) -> Text { "/colleges/nitt/files/{reply.text_at("id")}" }

pub type StudentField = roll | name

// The student that a file is linked to, or why it's in review.
pub fn place(file: Reply, by: StudentField = :roll) -> Text {
  file.text_at(if file.text_at("status") == "review" { "doubt" } else { "student.{by}" })
}

pub fn waiting_of(officer: TestClient, roll: Str) -> Int {
  officer.get("/colleges/nitt/students/{roll}").int_at("waiting")
}

pub fn link(officer: TestClient, path: Str, roll: Str) -> Reply {
  officer.put("{path}/decision", json.object().put("action", "link").put("roll", roll).finish())
}

pub fn reject(officer: TestClient, path: Str) -> Reply {
  officer.put("{path}/decision", `{"action":"reject"}`)
}

// Uploads this roster and scan.pdf, links the file to the first student, and returns its path.
pub fn link_scan(officer: TestClient, names: [Str]) -> Text {
  put_names(officer, names)
  path = file_path(upload(officer, "scan.pdf"))
  expect link(officer, path, "21CS001").text_at("student.name") == names[0]
  path
}

// Lists of ignored words.

pub const words_path = "/colleges/nitt/ignored-words"
pub const sent_words: List<Text> = ["NITT", "Infosys", "scan", "nitt", "Software"]
pub const shown_words = `{"words":["infosys","nitt","scan","software"]}`

pub fn put_words(officer: TestClient, words: [Text], college: Str = "nitt") -> Reply {
  officer.put("/colleges/{college}/ignored-words", json.object().put("words", words).finish())
}

pub fn save_list(officer: TestClient) {
  saved = put_words(officer, sent_words)
  expect saved.status() == 200 and saved.body == shown_words
}

// Different words of 40 letters.
pub fn long_words(count: Size) -> List<Text> {
  List.filled_by(count, at => at.to_radix(2, 40).replace("0", "a").replace("1", "b"))
}

// Scenes.

test "of two senders of one file at once, one stays, and both are told which" with scenarios {
  was_there = each(false, true)
  with_server(() => {
    officer = add_class(mail_rows)
    if was_there { _ = upload(officer, "Resume.pdf") }
    replies = simulate(
      only: [],
      () => tasks.map_index(2, at => upload(officer, "Resume.pdf", "p{at + 1}@c.in")),
    )

    kept = officer.get(file_path(replies[0]))
    expect kept.text_at("sender") is "p1@c.in" | "p2@c.in"
    for reply in replies { expect reply.body == kept.body }
  })
}

test "a list, a roster and a file that are sent at once all count" with scenarios {
  set_time_limit(120s)
  list_task = each(0, 1)  // so that each of the two has to start over for the other
  with_server(() => {
    officer = add_class(word_rows)
    earlier = upload(officer, "R2 Infosys.pdf")
    replies = simulate(only: [], () => tasks.map_index(3, task => {
      // One that starts over mustn't be taken for a repeat of itself.
      client = officer.with_header("idempotency-key", "request-number-{task}")
      match task {
        2 => upload(client, "R2 NITT.pdf")
        _ if task == list_task => put_words(client, sent_words)
        else => put_roster(client, "R2,Priya Menon")
      }
    }))

    expect replies.map(reply => reply.status()) == [200, 200, 201]
    expect officer.get(words_path).body == shown_words
    for file in [earlier, replies[2]] { expect place(officer.get(file_path(file))) == "R2" }
  })
}

test "whatever fails, an acknowledged list is kept, and is all or nothing" with scenarios {
  set_time_limit(120s)
  with_server(() => {
    officer = add_class(word_rows)
    path = file_path(upload(officer, "21CS002 Infosys.pdf"))
    saved = simulate(() => put_words(officer, sent_words))
    is_kept = officer.get(words_path).body == shown_words
    if saved.end is :status(200) { expect is_kept }
    expect place(officer.get(path)) == if is_kept { "21CS002" } else { "roll_contradicts_name" }
  })
}

test "a sender isn't lost to a roster update that's under way" with scenarios {
  with_server(() => {
    officer = add_class(mail_rows)
    path = file_path(upload(officer, "Resume.pdf"))
    replies = simulate(only: [], () => tasks.map_index(2, task => match task {
      0 => put_roster(officer, renumbered_rows())
      else => upload(officer, "Resume.pdf", "p2@c.in")
    }))

    expect replies[0].status() == 200 and place(officer.get(path)) == "R2"
  })
}

// A roster update matches files before its change begins, so this tries every order of that with an
// upload and a decision.
test "an upload and a decision aren't lost to a roster update that's under way" with scenarios {
  with_server(() => {
    officer = add_class()
    earlier = file_path(upload(officer, "Priya.pdf"))
    replies = simulate(only: [], () => tasks.map_index(3, task => match task {
      0 => put_roster(officer, "21CS003,Priya Menon\n21CS004,Rahul Sharma\n21CS005,Priya")
      1 => upload(officer, "Rahul Sharma.pdf")
      else => link(officer, earlier, "21CS003")
    }))

    expect replies.map(reply => reply.status()) == [200, 201, 200]
    expect officer.get(file_path(replies[1])).text_at("student.roll") == "21CS004"
    expect officer.get(earlier).text_at("student.roll") == "21CS003"
  })
}

test "of two rosters that are sent at once, the later is compared with the earlier" with scenarios {
  with_server(() => {
    officer = add_college("nitt")
    path = link_scan(officer, ["Arjun Kumar"])
    rosters: List<Str> = ["21CS001,Arjun Kumar\n21CS002,Arun Kumar", "21CS001,Arun Kumar"]
    statuses =
      simulate(only: [], () => tasks.map_index(2, at => put_roster(officer, rosters[at]).status()))
    has_closed_up = officer.get("/colleges/nitt/students").int_at("students.size") == 1
    expect statuses == [200, 200] or statuses == if has_closed_up { [409, 200] } else { [200, 409] }

    // If the roster with both was never saved, Arun Kumar is just a correction.
    closed_up = if statuses[0] == 409 { "Arun Kumar" } else { "student_gone" }
    expect place(officer.get(path), by: :name)
      == if has_closed_up { closed_up } else { "Arjun Kumar" }
  })
}

// A list that's slow to save makes the first roster start over, and the second overtakes it.
test "a roster that's overtaken by a later one is refused" with scenarios {
  is_same_as_stored = each(false, true)
  with_server(() => {
    officer = add_class()
    set_disk_fault(:slow(1s))
    replies = tasks.map_index(3, task => {
      wait([0ms, 100ms, 110ms][task])
      match task {
        0 => put_words(officer, sent_words)
        1 => put_roster(officer, "1,Om")
        else => put_roster(officer, if is_same_as_stored { class_rows } else { "2,Rahul Sharma" })
      }
    })

    expect officer.get("/colleges/nitt/students").text_at("students.0.name") == "Rahul Sharma"
    expect replies.map(reply => reply.status()) == [200, 409, 200]
    expect replies[1].text_at("error") == "superseded"
  })
}

data Replacement { campus: Campus, is_list: Bool, is_bad: Bool }
type Replacements = List<Replacement> where 3 <= it.size <= 6

test "of rosters or lists that are under way together, the last good one stays" (sent: Replacements)
    with scenarios {
  set_time_limit(120s)
  with_server(() => {
    officers = Campus.all.map(campus => add_class(word_rows, campus.name))
    marks = long_words(sent.size)
    set_disk_fault(:slow(1s), optional: true)
    replies = tasks.map_index(sent.size, at => {
      wait(50ms * at)
      Replacement { campus, is_list, is_bad } = sent[at]
      (officer, mark) = (officers[Int(campus)], if is_bad { "" } else { marks[at] })
      if is_list {
        put_words(officer, [mark], campus.name)
      } else {
        put_roster(officer, "1,{mark}", campus.name)
      }
    })

    set_disk_fault(:ok)
    for at, replacement in sent {
      Replacement { campus, is_list, is_bad } = replacement
      if is_bad {
        expect replies[at].status() == 400
      } else if sent[at + 1..].has(replacement) {
        expect replies[at].status() == 200
          or (replies[at].status() == 409 and replies[at].text_at("error") == "superseded")
      } else {
        route = if is_list { "ignored-words" } else { "students" }
        expect replies[at].status() == 200
        expect officers[Int(campus)].get("/colleges/{campus.name}/{route}").contains(marks[at])
      }
    }
  })
}

test "when two officers send the same file at once, it's kept once" with scenarios {
  with_server(() => {
    officer = add_class()
    statuses = simulate(only: [], () => tasks.map_index(2, _ => upload(officer, "cv.pdf").status()))
    expect statuses.sorted() == [200, 201]
    expect officer.get("/colleges/nitt/files").int_at("files.size") == 1
  })
}

// The next two tests run many times, with a crash, a power loss or a disk fault at each step in
// turn.
test "whatever fails, an acknowledged file is kept, and a retry doesn't add it twice"
    with scenarios {
  set_time_limit(120s)
  with_server(() => {
    officer = add_class()
    sent = simulate(() => upload(officer, "Priya Nair.pdf"))
    if sent.end is :status(201) {
      expect officer.get("/colleges/nitt/resumes/21CS002").status() == 200
    }

    _ = upload(officer, "Priya Nair.pdf")
    expect officer.get("/colleges/nitt/students/21CS002").int_at("revisions.size") == 1
    expect officer.get("/colleges/nitt/resumes/21CS002").body == "Priya Nair.pdf"
  })
}

test "whatever fails, an acknowledged decision is kept, and a roster is all or nothing"
    with scenarios {
  set_time_limit(120s)
  with_server(() => {
    officer = add_class()
    priya = file_path(upload(officer, "Priya.pdf"))
    rahul = file_path(upload(officer, "R Sharma.pdf"))
    renumbered = class_rows.replace("21CS001", "21CS009")
    (decided, updated) =
      simulate(() => (link(officer, priya, "21CS003"), put_roster(officer, renumbered)))

    if decided.end is :status(200) {
      expect officer.get(priya).text_at("student.roll") == "21CS003"
    }

    is_updated = officer.get("/colleges/nitt/students/21CS009").status() == 200
    if updated.end is :status(200) { expect is_updated }
    expect officer.get(rahul).text_at("student.roll")
      == if is_updated { "21CS009" } else { "21CS001" }
  })
}

// A plain model of a college. No two of its names are alike, and both colleges use the same ones.
table Person | full_name: Str {
  priya      | "Priya Nair"
  rahul      | "Rahul Sharma"
  zoya       | "Zoya Khan"
}

type Seat = Int where 0 <= it <= 2  // a position on the roster, which gives the roll number
type Mailbox = red | green | blue   // Both colleges use the same addresses too.
data Row { person: Person, mailbox: Mailbox? = none }
type Class = List<Row> where it.size <= 3
type Mark = draft | resume | final | marksheet
type Choice = matcher | linked(Seat, Person, Mailbox?) | rejected
type Firm = infosys | wipro

// A firm is written in place of the person's last name.
data Paper { person: Person, seat: Seat?, mark: Mark, sender: Mailbox? = none, firm: Firm? = none }
data ModelFile { id: Text, content: Text, paper: Paper, day: Int, choice: Choice = :matcher }

data ModelCollege {
  class: List<Row> = [],
  files: List<ModelFile> = [],
  ignored: List<Firm>? = none,
}

fn roll_at(seat: Int) -> Text { "21CS00{seat + 1}" }

fn address_of(mailbox: Mailbox?) -> Text { mailbox.map(it => "{it.name}@c.in") else "" }

fn ModelCollege.owner(self, mailbox: Mailbox?) -> Int? {
  if mailbox is none or @class.count(row => row.mailbox == mailbox) != 1 { return none }
  @class.find_where(row => row.mailbox == mailbox)
}

fn ModelCollege.own_mailbox(self, seat: Int) -> Mailbox? {
  if @owner(@class[seat].mailbox) == some(seat) { @class[seat].mailbox } else { none }
}

fn ModelCollege.seat_if(self, seat: Int, person: Person) -> Int? {
  if @class.get(seat)?.person == some(person) { seat } else { none }
}

// The seat, unless this name contradicts it. Every list that's saved has Priya's name, which is set
// aside while the class has nobody called that.
fn ModelCollege.seat_beside(self, seat: Int, person: Person) -> Int? {
  is_set_aside =
    person is :priya and @ignored is not none and @class.all(row => row.person != person)
  if is_set_aside and seat < @class.size { seat } else { @seat_if(seat, person) }
}

fn ModelCollege.seat_of(self, file: ModelFile) -> Int? {
  Paper { person, seat: written, sender, firm, .. } = file.paper
  match file.choice {
    :rejected => none
    :linked(seat, chosen, mailbox) => @seat_if(@owner(mailbox) else seat, chosen)
    :matcher if file.paper.mark is :marksheet => none
    :matcher if firm is some(word) and @ignored?.has(word) != true => none
    :matcher => match (written, @owner(sender)) {
      (some(seat), some(own)) => if seat == own { @seat_beside(seat, person) } else { none }
      (some(seat), none) => @seat_beside(seat, person)
      (none, some(own)) => @seat_beside(own, person)
      (none, none) if firm is not none => none  // A first name alone is too little.
      (none, none) => {
        people = @class.map(row => row.person)
        if people.count(it => it == person) == 1 { people.find(person) } else { none }
      }
    }
  }
}

fn ModelCollege.current(self, seat: Int) -> ModelFile? {
  own = @files.filter(file => @seat_of(file) == some(seat))
  own.sorted_by(file => (file.paper.mark is not :draft, file.day, file.paper.mark is :final)).last()
}

fn ModelCollege.expect_shown(self, code: Str, officer: TestClient, recruiter: TestClient) {
  listed = officer.get("/colleges/{code}/files")
  expect listed.int_at("files.size") == @files.size
  for at, file in @files {
    unlinked = if file.choice is :rejected { "rejected" } else { "review" }
    status = listed.text_at("files.{at}.status")
    shown = if status == "linked" { listed.text_at("files.{at}.student.roll") } else { status }
    expect listed.text_at("files.{at}.id") == file.id
    expect shown == (@seat_of(file).map(seat => roll_at(seat)) else unlinked)
  }

  var with_resume = 0
  for seat in 0..3 {
    sent = recruiter.get("/colleges/{code}/resumes/{roll_at(seat)}")
    if @current(seat) is some(file) {
      expect sent.body == file.content
      with_resume += 1
    } else {
      expect sent.status() == 404
    }
  }

  expect recruiter.get("/colleges/{code}/resumes").int_at("resumes.size") == with_resume
  missing = officer.get("/colleges/{code}/students?missing=true")
  expect missing.int_at("students.size") == @class.size - with_resume
  for at, seat in List.filled_by(@class.size, seat => seat).filter(it => @current(it) is none) {
    emails = @own_mailbox(seat).map(it => "\"{address_of(it)}\"") else ""
    expect missing.json_at("students.{at}.emails") == "[{emails}]"
    expect missing.int_at("students.{at}.waiting") == @files.count(file => {
      is_in_review = @seat_of(file) is none and file.choice is not :rejected
      is_in_review and @owner(file.paper.sender) == some(seat)
    })
  }
}

// A u8 picks one of the college's files.
type FileEdit = link(Seat) | reject | withdraw | delete | send_again(Mailbox?)
type Firms = List<Firm> where it.size <= 2

type Step =
  | roster(Class)
  | ignore(Firms)
  | upload(Paper)
  | edit_file(u8, FileEdit)
  | next_day
  | crash

type Steps = List<(Campus, Step)> where it.size <= 16

fn Paper.filename(self) -> Text {
  name = if @firm is some(firm) { "{@person.name} {firm.name}" } else { "{@person.full_name}" }
  "{@seat.map(seat => roll_at(seat)) else ""} {name} {@mark.name}.pdf"
}

fn ModelCollege.upload(
  edit self,
  code: Str,
  officer: TestClient,
  paper: Paper,
  day: Int,
  content: Str,
) {
  sent = upload(officer, paper.filename(), address_of(paper.sender), content, code)
  @files.push(ModelFile { id: sent.text_at("id"), content, paper, day })
}

fn ModelCollege.edit_file(edit self, code: Str, officer: TestClient, at: Int, change: FileEdit) {
  path = "/colleges/{code}/files/{@files[at].id}"
  match change {
    :link(seat) => {
      expect link(officer, path, roll_at(seat)).status()
        == if seat < @class.size { 200 } else { 422 }
      if seat < @class.size {
        @files[at].choice = :linked(seat, @class[seat].person, @own_mailbox(seat))
      }
    }
    :reject => {
      expect reject(officer, path).status() == 200
      @files[at].choice = :rejected
    }
    :withdraw => {
      expect officer.delete("{path}/decision").status() == 200
      @files[at].choice = :matcher
    }
    :delete => {
      expect officer.delete(path).status() == 204
      @files.remove(at)
    }
    :send_again(sender) => {
      edit file = @files[at]
      again = upload(officer, file.paper.filename(), address_of(sender), file.content, code)
      expect again.status() == 200
      if file.paper.sender is none { file.paper.sender = sender }
    }
  }
}

test "the server agrees with a plain model of two colleges" (steps: Steps) with scenarios {
  set_time_limit(5m)
  with_server(() => {
    (officers, recruiter) = (Campus.all.map(campus => add_college(campus.name)), add_recruiter())
    var colleges = [ModelCollege {}, ModelCollege {}], day = 0

    // So that even a short list of steps has files to act on.
    opening: List<Step> = [
      :upload(Paper { person: :priya, seat: none, mark: :final }),
      :roster([Row { person: :priya, mailbox: :red }, Row { person: :rahul }]),
      :upload(Paper { person: :priya, seat: 0, mark: :resume, sender: :red }),
      :upload(Paper { person: :rahul, seat: 1, mark: :marksheet }),
      :upload(Paper { person: :rahul, seat: 1, mark: :resume, firm: :infosys }),
    ]

    all_steps = Campus.all.flat_map(campus => opening.map(step => (campus, step))) + steps
    for number, (campus, step) in all_steps {
      (code, officer) = (campus.name, officers[Int(campus)])
      edit college = colleges[Int(campus)]
      match step {
        :roster(class) => {
          rows = List.filled_by(class.size, at => {
            "{roll_at(at)},{class[at].person.full_name},{address_of(class[at].mailbox)}\n"
          })

          expect officer.put("/colleges/{code}/roster", "roll,name,mail\n{rows.join("")}", :text)
              .status()
            == if class.is_empty() { 400 } else { 200 }
          if not class.is_empty() { college.class = class }
        }
        :ignore(firms) => {
          // Listing a mark, or the name of someone in the class, makes no difference.
          words = firms.map(firm => "{firm.name}") + ["priya", "nair", "draft", "marksheet"]
          expect put_words(officer, words, code).status() == 200
          college.ignored = firms
        }
        :upload(paper) => college.upload(code, officer, paper, day, "file {number}")
        :edit_file(pick, change) => if not college.files.is_empty() {
          college.edit_file(code, officer, Int(pick) % college.files.size, change)
        }
        :next_day => {
          wait(24h)
          day += 1
        }
        :crash => {
          power_loss()
          start([])
        }
      }

      for at, shown in Campus.all {
        colleges[at].expect_shown(shown.name, officers[at], recruiter)
      }
    }
  })
}
