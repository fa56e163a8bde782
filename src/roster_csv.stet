// Reads the CSV file that lists a college's students.
import csv
import error
import unicode
import ./addresses { Address }
import ./roster { Student }
import ./words

const max_students = 5_000
const max_roll_bytes = 40
const max_name_bytes = 200
const max_name_parts = 12
const max_columns = 200
const max_heading_bytes = 200

// Headings are compared without their case, spaces or punctuation. The first that's found is used.
const roll_headings: List<Text> = [
  "roll", "rollno", "rollnumber", "usn", "regno", "registernumber", "registrationnumber",
]

const name_headings: List<Text> = ["studentname", "fullname", "name"]

// Fails with a 400 that names the first bad line. No two students have the same key or address.
pub fn read(bytes: [u8]) -> List<Student> {
  claim if succeeds { not result.is_empty() }

  text = bytes.utf8() else fail bad_roster("the roster must be a CSV file in UTF-8")
  students = read_rows(text) catch csv.ParseError(e) {
    fail bad_roster("line {e.line}: {e.kind.message()}")
  }

  // A file that has lost its line breaks can read as just a heading.
  if students.is_empty() {
    fail bad_roster("the roster has no students below its first line")
  }

  students
}

fn read_rows(text: Str) -> List<Student> {
  // A named reader would refuse any repeated heading, even of a column that's ignored.
  var rows = csv.reader(text, csv.guess_separator(text))
  rows.max_cells = max_columns
  headings: List<Text> = if rows.next() { copy rows.row } else { [] }
  roll_column = find_column(headings, roll_headings)
    else fail bad_roster("the first line needs a column called roll")
  name_column = find_column(headings, name_headings)
    else fail bad_roster("the first line needs a column called name")
  if [roll_column, name_column].any(at => headings.count(it => it == headings[at]) > 1) {
    fail csv.ParseError { line: rows.line, kind: :duplicate_column }
  }

  mail_columns = find_mail_columns(headings)
  var students = List<Student>(), line_of_key = Map<Text, Int>()
  while rows.next() {
    if rows.row.size != headings.size {
      fail csv.ParseError { line: rows.line, kind: :wrong_cell_count }
    }

    // A spreadsheet saves a blank row as ",".
    if rows.row.all(cell => cell.is_blank()) { continue }
    student = Student {
      roll: unicode.trim(rows.row[roll_column]),
      name: unicode.trim(rows.row[name_column]),
      emails: Set.of(mail_columns.filter_map(at => Address.read(rows.row[at]))).keys(),
    }

    if fault_of(student) is some(fault) { fail bad_roster("line {rows.line}: {fault}") }
    if line_of_key.get(student.key()) is some(earlier) {
      fail bad_roster("line {rows.line}: the roll number is also on line {earlier}")
    }

    if students.size == max_students {
      fail bad_roster("a roster can have at most {max_students} students")
    }

    line_of_key[student.key()] = rows.line
    students.push(student)
  }

  drop_shared_addresses(edit students)
  students
}

// An address on two students' rows belongs to neither.
fn drop_shared_addresses(edit students: [Student]) {
  var row_counts = Map<Address, Int>()
  for student in students {
    for address in student.emails { row_counts.increment(address) }
  }

  for edit student in students { student.emails.retain(address => row_counts[address] == 1) }
}

fn find_mail_columns(headings: [Text]) -> List<Size> {
  var columns = List<Size>()
  for at, heading in headings {
    if heading.lower_ascii().contains("mail") { columns.push(at) }
  }

  columns
}

fn find_column(headings: [Text], wanted: [Text]) -> Int? {
  // Splitting a huge cell into words would take more memory than a request has.
  keys = headings.map(heading => if heading.size <= max_heading_bytes {
    words.roll_key(heading)
  } else {
    ""
  })

  wanted.filter_map(heading => keys.find(heading)).first()
}

fn fault_of(student: Student) -> error.Sentence? {
  if student.roll.size > max_roll_bytes { return "the roll number is over {max_roll_bytes} bytes" }
  if words.after_first_title(student.name).size > max_name_bytes {
    return "the name is over {max_name_bytes} bytes"
  }

  // Without a digit, a roll number couldn't be told from a name in a filename.
  if not words.pieces(student.roll).any(piece => piece.is_number) {
    return "the roll number needs a digit"
  }

  part_count = words.name_parts(student.name).size
  if part_count == 0 { return "the name needs a letter" }
  if part_count > max_name_parts { return "the name has over {max_name_parts} parts" }
  none
}

fn bad_roster(take reason: error.Sentence) -> error.Error {
  error.bad_request(reason, code: "bad_roster")
}
