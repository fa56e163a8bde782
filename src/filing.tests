fn roster_of(rows: Str) -> Roster { Roster(roster.read_csv("roll,name\n{rows}")) }

fn Filing.take_roster(edit self, rows: Str) {
  roster = roster_of(rows)
  @rematch(roster, matching.assess(@filename, roster))
}

// The matcher gives this file to Zoya Khan, but an officer has given it to Priya Nair.
fn overruled() -> Filing {
  roster = roster_of("1,Priya Nair\n2,Zoya Khan")
  var filing = Filing("Zoya Khan.pdf", roster)
  expect filing.student() == "2"
  filing.link(roster.entries[0], "olga", Moment.epoch())
  filing
}

test "a link survives a correction to the student's name" {
  var filing = overruled()
  name = each("Priya Nair", "NAIR PRIYA", "Priyaa Nayar", "Priya N", "Priya K Nair", "Priya Menon")
  filing.take_roster("1,{name}\n2,Zoya Khan")
  expect filing.student() == "1"
}

test "a link survives when a name is completed to tell two students apart" {
  var filing = overruled()
  filing.take_roster("1,Priya Suresh Nair\n3,Priya Nair")
  expect filing.student() == "1"
}

test "a link waits while its student is gone, and comes back with them" {
  var filing = overruled()
  filing.take_roster(each("2,Zoya Khan", "1,Zoya Khan", "1,Priya Menon\n2,Priya Nair", ""))
  expect filing.status() is :review and filing.decision == overruled().decision
  filing.take_roster("1,Priya Nair\n2,Zoya Khan")
  expect filing.student() == "1"
}

test "a rejection survives until it's withdrawn" {
  var filing = overruled()
  filing.reject("olga", Moment.epoch())
  filing.take_roster("7,Zoya Khan")
  expect filing.status() is :rejected
  filing.withdraw_decision()
  expect filing.student() == "7"
}
