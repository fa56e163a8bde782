import ./roster { Roster, Student }

// The kinds of finding for the student with this name, who has a classmate called Amita Rao.
fn kinds(filename: Str, name: Str) -> Text {
  roster =
    Roster([Student { roll: "21CS045", name }, Student { roll: "21CS046", name: "Amita Rao" }])
  found_clues = clues.read(filename, roster)
  findings(found_clues, roster.entries[0]).map(finding => "{finding.kind.name}").join(" ")
}

test "a whole name is found in any order, even if a part is split" {
  filename = each("Sharma_Rahul", "RahulSharma", "Ra hul Sharma")
  expect kinds(filename, "Rahul Sharma") == "name_part name_part whole_name"
}

expect kinds("Zoya Khan", "Rahul Sharma") == ""
expect kinds("21CS045", "Rahul Sharma") == "roll"
expect kinds("Rahul 045", "Rahul Sharma") == "roll_ending name_part missing_part"
expect kinds("Rahul Shrama", "Rahul Sharma") == "name_part misspelled_part whole_name"

expect kinds("rksharma", "Rahul Kumar Sharma")
  == "joined_word joined_part joined_initial joined_initial whole_name"

expect kinds("sharmarahul", "Rahul Sharma") == "joined_word joined_part joined_part whole_name"
expect kinds("ssureshk", "Suresh Kumar Sharma").starts_with("joined_word")
expect kinds("R Rahul", "Rahul Rao") == "name_part initial whole_name"
expect kinds("Priya Sharma", "Priya S") == "name_part expanded whole_name"
expect kinds("RS", "Rahul Sharma") == "bare_initial bare_initial"
expect kinds("Rahul Rahul", "Rahul") == "name_part extra_word whole_name"
expect kinds("Amita", "Amit Agarwal").starts_with("misspelled_part")

test "a dropped part or an added word isn't a clash" {
  expect kinds("Rahul Sharma", "Rahul Kumar Sharma") == "name_part name_part missing_part"
  expect kinds("Rahul Sharma Infosys", "Rahul Sharma")
    == "name_part name_part extra_word whole_name"
}

test "something else in place of a part is a clash" {
  (filename, name) = each(
    ("Rahul Verma", "Rahul Sharma"),
    ("Rahul N", "Rahul Sharma"),
    ("Priya R Sharma", "Rahul Sharma"),
    ("Priya Nair", "Priya S"),
    ("Suresh K", "Ramesh K S"),
    ("21CS045 Zoya", "Rahul Sharma"),
  )

  expect kinds(filename, name).ends_with("clash")
}
