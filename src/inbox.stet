// The routes by which an officer uploads files and looks through them.
import error
import json { Json }
import unicode
import server/attachments
import server/http { Request, Response, SignedIn }
import server/private_rows { Private }
import server/rules
import server/saved_state { Tx }
import server/verbs { Verbs }
import ./access { Officer }
import ./addresses { Address }
import ./explanation { Candidate }
import ./filing { Decision, Filing, Status }
import ./matching { Doubt }
import ./paging
import ./roster { Roster, Student }
import ./state { database, State }
import ./uploads { max_file_bytes, max_files_per_college, Upload }

pub fn add_routes(edit router: http.Router<Text>) {
  upload_limits = http.Options {
    max_body: max_file_bytes,
    stream_body: true,
    time_limit: 30m,
    cpu: 1s,
  }

  router.with(upload_limits, group => {
    group.write_stream("POST /colleges/:college/files", receive)
  })

  // Each file on a page is explained against the whole roster.
  router.with(
    http.Options { slow: :finish },
    group => group.read("GET /colleges/:college/files", list),
  )

  router.read("GET /colleges/:college/files/:id", show)
  router.stream("GET /colleges/:college/files/:id/content", download)
  router.write("DELETE /colleges/:college/files/:id", delete)
}

pub data FileView {
  id: Text,
  filename: Text,
  sender: Address?,
  bytes: Int,
  uploaded_at: Moment,
  status: Status,
  student: Student?,
  doubt: Doubt?,
  note: Text?,  // the doubt in words
  decision: DecisionView?,
  candidates: List<Candidate>,
}

pub FileView is Json

pub data DecisionView { action: Text, student: Student?, officer: Text, at: Moment }

pub fn view(id: Str, upload: Upload, roster: Roster) -> FileView {
  filing = upload.filing
  doubt = filing.doubt()
  FileView {
    id,
    filename: filing.filename,
    sender: filing.sender,
    bytes: upload.content.blob.size,
    uploaded_at: upload.uploaded_at,
    status: filing.status(),
    student: filing.student().map(key => {
      copy (roster.find(key) else panic("a linked student is on the roster")).student
    }),
    doubt,
    note: doubt.map(it => "{it.meaning}"),
    decision: filing.decision.map(decision => view_decision(decision)),
    candidates: explanation.candidates(filing.filename, roster, filing.sender),
  }
}

fn view_decision(decision: Decision) -> DecisionView {
  Decision { ruling, officer, at } = decision
  match ruling {
    :link(_, student) => DecisionView { action: "link", student, officer, at }
    :reject => DecisionView { action: "reject", student: none, officer, at }
  }
}

type Filename = Text where not it.is_blank() and it.size <= 255, "must be 1 to 255 bytes"
data NewFile is http.Query { name: Filename }
data SentBy is http.Query { sender: Text = "" }

// It's read late so that one that's repeated, or isn't UTF-8, gets the same code.
fn read_sender(sent_by: http.Later<SentBy>) -> Address? {
  given = sent_by.read() catch error.Error { status: 400, .. } { fail bad_sender() }
  if unicode.trim(given.sender).is_empty() { return none }
  Address.read(given.sender) else fail bad_sender()
}

fn bad_sender() -> error.Error {
  error.bad_request("the sender must be one email address", code: "bad_sender")
}

fn receive(
  caller: SignedIn<Text>,
  edit out: http.Stream,
  request: Request,
  college: Str,
  new: NewFile,
  sent_by: http.Later<SentBy>,
) {
  sender = read_sender(sent_by)
  attachments.receive(
    request,
    rules.caller(caller),
    database.upload_folder(),
    max_file_bytes,
    edit out,
    database,
    (state, tx) => access.officer(state, tx.user_id, college).college(),
    (state, tx, content) => {
      officer = access.officer(state, tx.user_id, college)
      add_file(edit state, edit tx, officer, new.name, sender, content)
    },
  )
}

// The file is matched in the change that saves it, so that it can't miss a new roster.
fn add_file(
  edit state: State,
  edit tx: Tx,
  officer: Officer,
  filename: Str,
  sender: Address?,
  content: attachments.File,
) -> Response {
  if content.blob.size == 0 {
    fail error.bad_request("the file is empty", code: "empty_file")
  }

  roster = officer.roster(state)

  // Sending a whole folder again adds only what's new, and undoes no decision.
  same_file = (officer.college(), content.sha256, filename)
  if state.files.find(it => it.content, same_file) is some(((_, id), stored)) {
    var earlier = copy officer.open(stored)
    if sender is some(address) { earlier.filing.add_sender(address, roster) }
    if earlier != officer.open(stored) {
      // The sender leaves an officer's link as it was, so the link still suits the roster.
      prove state.file(officer.key(id)) == some(officer.open(stored))
      prove if state.has_true_keys()
          and state.has_current_links()
          and earlier.filing.decision?.ruling is some(:link(roll, chosen)) {
        any current: Roster {
          state.has_roster(officer.college(), current)
            and earlier.filing.suits(roll, chosen, current)
        }
      }

      state.files.put(officer.key(id), Private(officer.college(), earlier))
    }

    return http.json_of(200, view(id, earlier, roster))
  }

  if state.files.count_under(officer.college()) >= max_files_per_college {
    fail error.conflict(
      "a college can have at most {max_files_per_college} files",
      code: "too_many_files",
    )
  }

  id = tx.new_id()
  upload = Upload { filing: Filing(filename, roster, sender), content, uploaded_at: tx.now }
  state.files.insert(officer.key(id), Private(officer.college(), upload))
  http.json_of(201, view(id, upload, roster))
}

data FileFilter is http.Query { status: Status?, from: Text = "", limit: paging.PageSize = 200 }
data FileList { files: List<FileView>, next: Text? }
FileList is Json { writes_null = true }

fn list(caller: SignedIn<Text>, request: Request, college: Str, wanted: FileFilter) -> FileList {
  database.read(request, state => {
    officer = access.officer(state, caller.id, college)
    roster = officer.roster(state)
    rows = state.files.all().under(officer.college())
    page = rows.page<FileView>(wanted.from, wanted.limit, ((_, id), stored) => {
      upload = officer.open(stored)
      if wanted.status is some(status) and status != upload.filing.status() { return none }
      view(id, upload, roster)
    })

    FileList { files: page.items, next: page.next }
  })
}

fn show(caller: SignedIn<Text>, request: Request, college: Str, id: Str) -> FileView {
  database.read(request, state => {
    officer = access.officer(state, caller.id, college)
    view(id, officer.file(state, id), officer.roster(state))
  })
}

fn download(
  caller: SignedIn<Text>,
  edit out: http.Stream,
  request: Request,
  college: Str,
  id: Str,
) {
  upload =
    database.read(request, state => access.officer(state, caller.id, college).file(state, id))
  folder = database.upload_folder()
  attachments.send(
    request,
    folder,
    upload.content,
    upload.media_type(),
    upload.filing.filename,
    edit out,
  )
}

fn delete(caller: SignedIn<Text>, request: Request, college: Str, id: Str) -> Response {
  database.write(request, caller, (state, tx) => {
    officer = access.officer(state, tx.user_id, college)
    _ = officer.file(state, id)  // This fails unless the college has such a file.
    state.files.remove(officer.key(id))
    http.empty(204)
  })
}
