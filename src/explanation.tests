import ./roster { Student }

test "a contradiction shows both sides, however many students have the name" {
  var students: List<Student> = [Student { roll: "21CS001", name: "Rahul Sharma" }]
  for number in 2..=9 {
    students.push(Student { roll: "21CS00{number}", name: "Priya Nair" })
  }

  found = candidates("21CS001 Priya Nair.pdf", Roster(students))
  expect found.map(candidate => candidate.score) == [90, 90, 90, 90, 40]
  expect found[4].name == "Rahul Sharma"
  for candidate in found {
    expect candidate.evidence.sum(each => each.points) == candidate.score
  }
}

test "a student with nothing in common isn't a candidate" {
  expect candidates("Zoya.pdf", Roster([Student { roll: "1", name: "Om" }])).is_empty()
}
