fn refusal(text: Str) -> Text {
  _ = read(text) catch e { return e.public_message() }
  "accepted"
}

test "a spreadsheet's roster is read, whatever else is in it" {
  text =
    "\u{feff}S.No,Name,Roll No.\r\n1,\"Sharma, Rahul\", 21/CS/045 \r\n,,\r\n2,Priya S,21CS046\r\n"
  expect read(text) == [
    Student { roll: "21/CS/045", name: "Sharma, Rahul" },
    Student { roll: "21CS046", name: "Priya S" },
  ]

  expect read("USN;Student Name\n1;Om") == [Student { roll: "1", name: "Om" }]
}

test "a bad roster is refused with its line" {
  expect refusal("") == "the first line needs a column called roll"
  expect refusal("roll,name\n") == "the roster has no students below its first line"
  expect refusal("roll,email\n") == "the first line needs a column called name"
  expect refusal("roll,name\n21CS1,A\n21-cs-1,B") == "line 3: the roll number is also on line 2"
  expect refusal("roll,name\nRahul,21CS1") == "line 2: the roll number needs a digit"
  expect refusal("roll,name\n1, ") == "line 2: the name needs a letter"
  expect refusal("roll,name\n1,{"a ".repeat(13)}") == "line 2: the name has over 12 parts"
  expect refusal("roll,name\n1,\"Om") == "line 2: a quote isn't closed"
  expect read([0xff]) fails error.Error { status: 400, .. }
}

test "a roll number has at most 40 bytes, and a name 200 bytes and 12 parts" {
  (roll, name) = ("1".repeat(40), "a".repeat(200))
  expect refusal("roll,name\n{roll},{name}\n2,{"a ".repeat(12)}") == "accepted"
  expect refusal("roll,name\n{roll}1,Om") == "line 2: the roll number is over 40 bytes"
  expect refusal("roll,name\n1,{name}a") == "line 2: the name is over 200 bytes"
}

test "a roster has at most 5,000 students" {
  var text = "roll,name\n"
  for roll in 0..5_000 { text.add("{roll},Om\n") }
  expect read(text).size == 5_000
  expect refusal("{text}5000,Om") == "a roster can have at most 5000 students"
}

test "any rows are either read or refused" (rows: Text) { _ = refusal("roll,name\n{rows}") }

test "columns that are ignored may share a heading" {
  text = "Roll No,Name,10th %,Year,12th %,Year\n21CS001,Om,91,2021,88,2023\n"
  expect read(text) == [Student { roll: "21CS001", name: "Om" }]
}

type OtherHeading = year | marks | email | branch
type OtherHeadings = List<OtherHeading> where it.size <= 8

test "other columns never matter, wherever they are" (before: OtherHeadings, after: OtherHeadings) {
  (left, right) = (before.map(it => "{it.name},").join(""), after.map(it => ",{it.name}").join(""))
  expect read("{left}roll,name{right}\n{left}1,Om{right}") == [Student { roll: "1", name: "Om" }]
}

test "a roster is refused if it's unclear which cell is the roll number or the name" {
  expect refusal("name,roll,name\nOm,1,Ravi") == "line 1: two columns have the same name"
  expect refusal("roll,name,roll\n1,Om,2") == "line 1: two columns have the same name"
  row = each("1,Om", "1,Puri,Om,CS")
  expect refusal("roll,name,branch\n{row}")
    == "line 2: a row has a different number of cells than the header"
}

// Each student's addresses, with a space between them.
fn emails_in(text: Str) -> List<Text> {
  read(text).map(student => student.emails.map(address => "{address}").join(" "))
}

test "every column with mail in its heading gives addresses" {
  heading = each("Email ID", "Personal E-mail", "GMAIL", "mail", "{"long ".repeat(50)}Mail")
  expect emails_in("{heading},roll,name,contact,{heading}\nZ@c.in,1,Om,x@c.in, a@g.com")
    == ["z@c.in a@g.com"]
}

test "a cell that isn't an address is ignored" {
  cell = each("NA", "", "a@c.in b@c.in", "\"a@c.in,b@c.in\"", "{"a".repeat(253)}@c")
  expect emails_in("roll,name,mail,mail\n1,Om,{cell},om@c.in") == ["om@c.in"]
}

type Cell = Int where 0 <= it <= 5
type Rows = List<[(Cell, Bool); 3]> where 1 <= it.size <= 4

test "a student has the addresses on just their row, in order and once each" (rows: Rows) {
  var text = "roll,name,mail,mail,mail", expected = List<Text>()
  for at, row in rows {
    cells = row.map(((cell, is_capital)) => if is_capital { "A{cell}@C" } else { "a{cell}@c" })
    text.add("\n{at},Om,{cells.join(",")}")
    var own = List<Text>()
    for (cell, _) in row {
      if rows.count(other => other.any(it => it.0 == cell)) == 1 { own.push_unique("a{cell}@c") }
    }

    expected.push(own.join(" "))
  }

  expect emails_in(text) == expected
}

test "a title doesn't count toward a name's limits" {
  title = each("Mr ", "Mrs. ", "MISS.")
  for name in ["a".repeat(200), "a".repeat(201), "a ".repeat(12), "a ".repeat(13)] {
    expect refusal("roll,name\n1,{title}{name}") == refusal("roll,name\n1,{name}")
  }

  expect refusal("roll,name\n1,{title.repeat(100)}Om") == "line 2: the name is over 200 bytes"
}
