// Compares the whole server with a plain model, which shares none of its code.
import server/scenarios { TestClient, power_loss, start, wait }
import ../main { Campus, add_college, add_recruiter, link, put_words, reject, upload, with_server }

// A plain model of a college. No two of its names are alike, and both colleges use the same ones.
table Person | full_name: Str {
  priya      | "Priya Nair"
  rahul      | "Rahul Sharma"
  zoya       | "Zoya Khan"
}

type Seat = Int where 0 <= it <= 2  // a position on the roster, which gives the roll number
type Mailbox = red | green | blue   // Both colleges use the same addresses too.
data Row { person: Person, mailbox: Mailbox? = none }
type Class = List<Row> where it.size <= 3
type Mark = draft | resume | final | marksheet
type Choice = matcher | linked(Seat, Person, Mailbox?) | rejected
type Firm = infosys | wipro

// A firm is written in place of the person's last name.
data Paper { person: Person, seat: Seat?, mark: Mark, sender: Mailbox? = none, firm: Firm? = none }
data ModelFile { id: Text, content: Text, paper: Paper, day: Int, choice: Choice = :matcher }

data ModelCollege {
  class: List<Row> = [],
  files: List<ModelFile> = [],
  ignored: List<Firm>? = none,
}

fn roll_at(seat: Int) -> Text { "21CS00{seat + 1}" }

fn address_of(mailbox: Mailbox?) -> Text { mailbox.map(it => "{it.name}@c.in") else "" }

fn ModelCollege.owner(self, mailbox: Mailbox?) -> Int? {
  if mailbox is none or @class.count(row => row.mailbox == mailbox) != 1 { return none }
  @class.find_where(row => row.mailbox == mailbox)
}

fn ModelCollege.own_mailbox(self, seat: Int) -> Mailbox? {
  if @owner(@class[seat].mailbox) == some(seat) { @class[seat].mailbox } else { none }
}

fn ModelCollege.seat_if(self, seat: Int, person: Person) -> Int? {
  if @class.get(seat)?.person == some(person) { seat } else { none }
}

// The seat, unless this name contradicts it. Every list that's saved has Priya's name, which is set
// aside while the class has nobody called that.
fn ModelCollege.seat_beside(self, seat: Int, person: Person) -> Int? {
  is_set_aside =
    person is :priya and @ignored is not none and @class.all(row => row.person != person)
  if is_set_aside and seat < @class.size { seat } else { @seat_if(seat, person) }
}

fn ModelCollege.seat_of(self, file: ModelFile) -> Int? {
  Paper { person, seat: written, sender, firm, .. } = file.paper
  match file.choice {
    :rejected => none
    :linked(seat, chosen, mailbox) => @seat_if(@owner(mailbox) else seat, chosen)
    :matcher if file.paper.mark is :marksheet => none
    :matcher if firm is some(word) and @ignored?.has(word) != true => none
    :matcher => match (written, @owner(sender)) {
      (some(seat), some(own)) => if seat == own { @seat_beside(seat, person) } else { none }
      (some(seat), none) => @seat_beside(seat, person)
      (none, some(own)) => @seat_beside(own, person)
      (none, none) if firm is not none => none  // A first name alone is too little.
      (none, none) => {
        people = @class.map(row => row.person)
        if people.count(it => it == person) == 1 { people.find(person) } else { none }
      }
    }
  }
}

fn ModelCollege.current(self, seat: Int) -> ModelFile? {
  own = @files.filter(file => @seat_of(file) == some(seat))
  own.sorted_by(file => (file.paper.mark is not :draft, file.day, file.paper.mark is :final)).last()
}

fn ModelCollege.expect_shown(self, code: Str, officer: TestClient, recruiter: TestClient) {
  listed = officer.get("/colleges/{code}/files")
  expect listed.int_at("files.size") == @files.size
  for at, file in @files {
    unlinked = if file.choice is :rejected { "rejected" } else { "review" }
    status = listed.text_at("files.{at}.status")
    shown = if status == "linked" { listed.text_at("files.{at}.student.roll") } else { status }
    expect listed.text_at("files.{at}.id") == file.id
    expect shown == (@seat_of(file).map(seat => roll_at(seat)) else unlinked)
  }

  var with_resume = 0
  for seat in 0..3 {
    sent = recruiter.get("/colleges/{code}/resumes/{roll_at(seat)}")
    if @current(seat) is some(file) {
      expect sent.body == file.content
      with_resume += 1
    } else {
      expect sent.status() == 404
    }
  }

  expect recruiter.get("/colleges/{code}/resumes").int_at("resumes.size") == with_resume
  missing = officer.get("/colleges/{code}/students?missing=true")
  expect missing.int_at("students.size") == @class.size - with_resume
  for at, seat in List.filled_by(@class.size, seat => seat).filter(it => @current(it) is none) {
    emails = @own_mailbox(seat).map(it => "\"{address_of(it)}\"") else ""
    expect missing.json_at("students.{at}.emails") == "[{emails}]"
    expect missing.int_at("students.{at}.waiting") == @files.count(file => {
      is_in_review = @seat_of(file) is none and file.choice is not :rejected
      is_in_review and @owner(file.paper.sender) == some(seat)
    })
  }
}

// A u8 picks one of the college's files.
type FileEdit = link(Seat) | reject | withdraw | delete | send_again(Mailbox?)
type Firms = List<Firm> where it.size <= 2

type Step =
  | roster(Class)
  | ignore(Firms)
  | upload(Paper)
  | edit_file(u8, FileEdit)
  | next_day
  | crash

type Steps = List<(Campus, Step)> where it.size <= 16

fn Paper.filename(self) -> Text {
  name = if @firm is some(firm) { "{@person.name} {firm.name}" } else { "{@person.full_name}" }
  "{@seat.map(seat => roll_at(seat)) else ""} {name} {@mark.name}.pdf"
}

fn ModelCollege.upload(
  edit self,
  code: Str,
  officer: TestClient,
  paper: Paper,
  day: Int,
  content: Str,
) {
  sent = upload(officer, paper.filename(), address_of(paper.sender), content, code)
  @files.push(ModelFile { id: sent.text_at("id"), content, paper, day })
}

fn ModelCollege.edit_file(edit self, code: Str, officer: TestClient, at: Int, change: FileEdit) {
  path = "/colleges/{code}/files/{@files[at].id}"
  match change {
    :link(seat) => {
      expect link(officer, path, roll_at(seat)).status()
        == if seat < @class.size { 200 } else { 422 }
      if seat < @class.size {
        @files[at].choice = :linked(seat, @class[seat].person, @own_mailbox(seat))
      }
    }
    :reject => {
      expect reject(officer, path).status() == 200
      @files[at].choice = :rejected
    }
    :withdraw => {
      expect officer.delete("{path}/decision").status() == 200
      @files[at].choice = :matcher
    }
    :delete => {
      expect officer.delete(path).status() == 204
      @files.remove(at)
    }
    :send_again(sender) => {
      edit file = @files[at]
      again = upload(officer, file.paper.filename(), address_of(sender), file.content, code)
      expect again.status() == 200
      if file.paper.sender is none { file.paper.sender = sender }
    }
  }
}

test "the server agrees with a plain model of two colleges" (steps: Steps) with scenarios {
  set_time_limit(5m)
  with_server(() => {
    (officers, recruiter) = (Campus.all.map(campus => add_college(campus.name)), add_recruiter())
    var colleges = [ModelCollege {}, ModelCollege {}], day = 0

    // So that even a short list of steps has files to act on.
    opening: List<Step> = [
      :upload(Paper { person: :priya, seat: none, mark: :final }),
      :roster([Row { person: :priya, mailbox: :red }, Row { person: :rahul }]),
      :upload(Paper { person: :priya, seat: 0, mark: :resume, sender: :red }),
      :upload(Paper { person: :rahul, seat: 1, mark: :marksheet }),
      :upload(Paper { person: :rahul, seat: 1, mark: :resume, firm: :infosys }),
    ]

    all_steps = Campus.all.flat_map(campus => opening.map(step => (campus, step))) + steps
    for number, (campus, step) in all_steps {
      (code, officer) = (campus.name, officers[Int(campus)])
      edit college = colleges[Int(campus)]
      match step {
        :roster(class) => {
          rows = List.filled_by(class.size, at => {
            "{roll_at(at)},{class[at].person.full_name},{address_of(class[at].mailbox)}\n"
          })

          expect officer.put("/colleges/{code}/roster", "roll,name,mail\n{rows.join("")}", :text)
              .status()
            == if class.is_empty() { 400 } else { 200 }
          if not class.is_empty() { college.class = class }
        }
        :ignore(firms) => {
          // Listing a mark, or the name of someone in the class, makes no difference.
          words = firms.map(firm => "{firm.name}") + ["priya", "nair", "draft", "marksheet"]
          expect put_words(officer, words, code).status() == 200
          college.ignored = firms
        }
        :upload(paper) => college.upload(code, officer, paper, day, "file {number}")
        :edit_file(pick, change) => if not college.files.is_empty() {
          college.edit_file(code, officer, Int(pick) % college.files.size, change)
        }
        :next_day => {
          wait(24h)
          day += 1
        }
        :crash => {
          power_loss()
          start([])
        }
      }

      for at, shown in Campus.all {
        colleges[at].expect_shown(shown.name, officers[at], recruiter)
      }
    }
  })
}
