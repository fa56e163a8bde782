test "a list is kept in lower case, sorted and without repeats" {
  expect WordList.read(["NITT", "Infosys", "scan", "nitt", "Software"])
    == WordList { words: ["infosys", "nitt", "scan", "software"] }
  expect WordList.read([]) == WordList.empty()
}

test "a word has 2 to 40 letters" {
  size = each(0..=41)
  expect (WordList.read(["nitt", "Z".repeat(size)]) is not none) == (2 <= size <= 40)
}

// The Kelvin sign is a k in Unicode's lower case.
test "a word has only the letters A to Z" {
  other = each(" ", "3", "-", "@", "[", "`", "\{", "\n", "é", "\u{212a}")
  word = each("{other}tata", "ta{other}ta", "tata{other}")
  expect WordList.read([word, "nitt"]) is none
}

test "at most 200 words are sent, counting repeats" {
  expect WordList.read(List.filled(200, "nitt")) == WordList { words: ["nitt"] }
  expect WordList.read(List.filled(201, "nitt")) is none
}
