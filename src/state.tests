// These tests break each rule in `State.rules` on purpose. The routes never do, so nothing else
// would notice if a rule were weakened or removed.
import server/attachments
import ./addresses { Address }
import ./filing { Filing }
import ./matching { Assessor }
import ./roster { Roster }

fn om() -> Student { Student { roll: "1", name: "Om" } }

// A file that an officer has linked to Om.
fn oms_file(sender: Str = "om@c.in") -> Upload {
  roster = Roster([om()])
  var filing = Filing("cv.pdf", roster, Address.read(sender))
  filing.link(roster.entries[0], "olga", Moment.epoch())
  Upload { filing, content: attachments.fake_file(), uploaded_at: Moment.epoch() }
}

fn set_turns(edit state: State, turn: turns.Turn) {
  for subject in turns.Subject.all { state.saved_turns.put(("nitt", subject.name), turn) }
}

// Whether the rules let this user make this edit. Olga's college has Om, his file and one that
// nobody has decided, and Otto's has nothing. Unless the edit says otherwise, it's in turn.
fn is_allowed(user_id: Str, make_edit: fn(edit State)) -> Bool {
  var before = State {}
  before.roles.put("olga", :officer("nitt"))
  before.roles.put("otto", :officer("rvce"))
  before.roles.put("rita", :recruiter)
  before.students.put(("nitt", "1"), Private("nitt", om()))
  before.files.put(("nitt", "a"), Private("nitt", oms_file()))
  before.files.put(("nitt", "undecided"), Private("nitt", Upload {
    ..oms_file(),
    filing: Filing("scan.pdf", Roster([])),
  }))

  role = if user_id == "boss" { admin_role } else { 0 }
  set_turns(edit before, 1)
  var after = copy before, tx = saved_state.fake_tx(user_id, Moment.epoch(), role)
  set_turns(edit after, 2)
  make_edit(edit after)
  saved_state.run_rules(before, after, edit tx)
  tx.broken_rule is none
}

test "only the admin changes colleges and roles" {
  user = each("boss", "olga", "rita", "")
  expect is_allowed(user, state => state.roles.put("otto", :officer("nitt"))) == (user == "boss")
  expect is_allowed(user, state => state.colleges.put("vit", College { name: "VIT" }))
    == (user == "boss")
}

test "only a college's officers change its roster and files" {
  user = each("olga", "otto", "rita", "boss", "")
  expect is_allowed(user, state => state.files.remove(("nitt", "a"))) == (user == "olga")
  expect is_allowed(user, state => state.students.put(("nitt", "2"), Private("nitt", om())))
    == (user == "olga")
  expect not is_allowed(user, state => state.students.put(("nitt", "2"), Private("rvce", om())))
}

test "a file is linked only to a student on its own college's roster" {
  expect not is_allowed(
    "otto",
    state => state.files.put(("rvce", "b"), Private("rvce", oms_file())),
  )
  expect not is_allowed("olga", state => {
    state.students.put(("nitt", "2"), Private("nitt", om()))
    state.students.remove(("nitt", "1"))
  })
}

test "a college that has students is never left with none" {
  has_newcomer = each(false, true)
  allowed = is_allowed("olga", state => {
    var waiting = oms_file()
    waiting.filing.rematch(Assessor(Frozen.of(Roster([]))), Set())
    state.files.put(("nitt", "a"), Private("nitt", waiting))
    state.students.remove(("nitt", "1"))
    if has_newcomer { state.students.put(("nitt", "2"), Private("nitt", om())) }
  })

  expect allowed == has_newcomer
}

test "a roster update changes no decision" {
  var undecided = oms_file()
  undecided.filing.withdraw_decision()
  changes_roster = each(false, true)
  removes_file = each(false, true)
  allowed = is_allowed("olga", state => {
    if changes_roster { state.students.put(("nitt", "2"), Private("nitt", om())) }
    state.files.put(("nitt", "a"), Private("nitt", undecided))
    if removes_file { state.files.remove(("nitt", "a")) }
  })

  expect allowed == not changes_roster
}

test "a file is never overwritten, or lost to a roster update" {
  renamed = Upload {
    ..oms_file(),
    filing: Filing("other.pdf", Roster([]), Address.read("om@c.in")),
  }

  redated = Upload { ..oms_file(), uploaded_at: Moment.epoch() + 1s }
  refilled = Upload { ..oms_file(), content: attachments.fake_file("other") }
  for upload in [renamed, redated, refilled] {
    expect not is_allowed("olga", state => state.files.put(("nitt", "a"), Private("nitt", upload)))
  }

  // It has no decision, so the rule on decisions wouldn't miss it.
  changes_roster = each(false, true)
  allowed = is_allowed("olga", state => {
    if changes_roster { state.students.put(("nitt", "2"), Private("nitt", om())) }
    state.files.remove(("nitt", "undecided"))
  })

  expect allowed == not changes_roster
}

test "a file's first sender stays" {
  sender = each("om@c.in", "anu@c.in", "")
  expect is_allowed("olga", state => {
    state.files.put(("nitt", "a"), Private("nitt", oms_file(sender)))
  }) == (sender == "om@c.in")

  expect is_allowed("olga", state => {
    filing = Filing("scan.pdf", Roster([]), Address.read(sender))
    state.files.put(("nitt", "undecided"), Private("nitt", Upload { ..oms_file(), filing }))
  })
}

test "only a college's officers change its ignored words" {
  user = each("olga", "otto", "rita", "boss", "")
  owner = each("nitt", "rvce")
  expect is_allowed(
    user,
    state => state.ignored_words.put("nitt", Private(owner, WordList.empty())),
  ) == (user == "olga" and owner == "nitt")
}

test "a list of ignored words changes no decision, and removes no file" {
  var undecided = oms_file()
  undecided.filing.withdraw_decision()
  removes_file = each(false, true)
  expect not is_allowed("olga", state => {
    state.ignored_words.put("nitt", Private("nitt", WordList.empty()))
    if removes_file {
      state.files.remove(("nitt", "undecided"))
    } else {
      state.files.put(("nitt", "a"), Private("nitt", undecided))
    }
  })
}

test "a roster or a list is replaced only by a later one" {
  (subject, turn) = (each(turns.Subject.all), each(0..=2))
  allowed = is_allowed("olga", state => {
    state.saved_turns.put(("nitt", subject.name), turn)
    match subject {
      :roster => state.students.put(("nitt", "2"), Private("nitt", om()))
      :ignored_words => state.ignored_words.put("nitt", Private("nitt", WordList.empty()))
    }
  })

  expect allowed == (turn == 2)
}
