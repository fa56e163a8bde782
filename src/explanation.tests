import ./roster { Student }

test "a contradiction shows both sides, however many students have the name" {
  var students: List<Student> = [Student { roll: "21CS001", name: "Rahul Sharma" }]
  for number in 2..=9 {
    students.push(Student { roll: "21CS00{number}", name: "Priya Nair" })
  }

  found = candidates("21CS001 Priya Nair.pdf", Roster(students))
  expect found.map(candidate => candidate.score) == [90, 90, 90, 90, 40]
  expect found[4].name == "Rahul Sharma"
  for candidate in found {
    expect candidate.evidence.sum(each => each.points) == candidate.score
  }
}

test "a student with nothing in common isn't a candidate" {
  expect candidates("Zoya.pdf", Roster([Student { roll: "1", name: "Om" }])).is_empty()
}

test "the sender is shown, however many students have the name" {
  address = Address.read("rs@c.in") else panic("that's an address")
  var students: List<Student> = [Student { roll: "1", name: "Rahul Sharma", emails: [address] }]
  for number in 2..=9 {
    students.push(Student { roll: "{number}", name: "Priya Nair" })
  }

  found = candidates("Priya Nair.pdf", Roster(students), address)
  expect found.map(candidate => candidate.score) == [90, 90, 90, 90, 40]
  expect found[4].evidence[0].kind is :sender and found[4].evidence[0].in_roster == "rs@c.in"
  expect found[4].evidence.sum(each => each.points) == 40
}
