fn refusal(text: Str) -> Text {
  _ = read_csv(text) catch e { return e.public_message() }
  "accepted"
}

test "a spreadsheet's roster is read, whatever else is in it" {
  text =
    "\u{feff}S.No,Name,Roll No.\r\n1,\"Sharma, Rahul\", 21/CS/045 \r\n,,\r\n2,Priya S,21CS046\r\n"
  expect read_csv(text) == [
    Student { roll: "21/CS/045", name: "Sharma, Rahul" },
    Student { roll: "21CS046", name: "Priya S" },
  ]

  expect read_csv("USN;Student Name\n1;Om") == [Student { roll: "1", name: "Om" }]
}

test "a bad roster is refused with its line" {
  expect refusal("") == "the first line needs a column called roll"
  expect refusal("roll,name\n") == "the roster has no students below its first line"
  expect refusal("roll,email\n") == "the first line needs a column called name"
  expect refusal("roll,name\n21CS1,A\n21-cs-1,B") == "line 3: the roll number is also on line 2"
  expect refusal("roll,name\nRahul,21CS1") == "line 2: the roll number needs a digit"
  expect refusal("roll,name\n1, ") == "line 2: the name needs a letter"
  expect refusal("roll,name\n1,{"a ".repeat(13)}") == "line 2: the name has over 12 parts"
  expect refusal("roll,name\n1,\"Om") == "line 2: a quote isn't closed"
  expect read_csv([0xff]) fails error.Error { status: 400, .. }
}

test "a roll number has at most 40 bytes, and a name 200 bytes and 12 parts" {
  (roll, name) = ("1".repeat(40), "a".repeat(200))
  expect refusal("roll,name\n{roll},{name}\n2,{"a ".repeat(12)}") == "accepted"
  expect refusal("roll,name\n{roll}1,Om") == "line 2: the roll number is over 40 bytes"
  expect refusal("roll,name\n1,{name}a") == "line 2: the name is over 200 bytes"
}

test "a roster has at most 5,000 students" {
  var text = "roll,name\n"
  for roll in 0..5_000 { text.add("{roll},Om\n") }
  expect read_csv(text).size == 5_000
  expect refusal("{text}5000,Om") == "a roster can have at most 5000 students"
}

test "any rows are either read or refused" (rows: Text) { _ = refusal("roll,name\n{rows}") }

test "columns that are ignored may share a heading" {
  text = "Roll No,Name,10th %,Year,12th %,Year\n21CS001,Om,91,2021,88,2023\n"
  expect read_csv(text) == [Student { roll: "21CS001", name: "Om" }]
}

type OtherHeading = year | marks | email | branch
type OtherHeadings = List<OtherHeading> where it.size <= 8

test "other columns never matter, wherever they are" (before: OtherHeadings, after: OtherHeadings) {
  (left, right) = (before.map(it => "{it.name},").join(""), after.map(it => ",{it.name}").join(""))
  expect read_csv("{left}roll,name{right}\n{left}1,Om{right}")
    == [Student { roll: "1", name: "Om" }]
}

test "a roster is refused if it's unclear which cell is the roll number or the name" {
  expect refusal("name,roll,name\nOm,1,Ravi") == "line 1: two columns have the same name"
  expect refusal("roll,name,roll\n1,Om,2") == "line 1: two columns have the same name"
  row = each("1,Om", "1,Puri,Om,CS")
  expect refusal("roll,name,branch\n{row}")
    == "line 2: a row has a different number of cells than the header"
}
