fn words_of(filename: Str) -> List<Word> { words.pieces(filename).map(piece => Word(piece.text)) }

// The claims that use `contradicts` would say nothing if it were never true.
test "another name contradicts a student's, and their own doesn't" {
  (filename, name, is_contradiction) = each(
    ("Zoya", "Rahul Sharma", true),
    ("Rahul Sharma", "Amit Sharma", true),
    ("Rahul Sharma", "Sanjay Sharma", true),
    ("Anil Kumar", "Amit Kumar", true),
    ("Priya M", "Priya Nair", true),
    ("rahulsharma", "Rahul Verma", true),
    ("Rahul", "Rahul Sharma", false),
    ("rsharma Infosys", "Rahul Sharma", false),
  )

  claim contradicts(words_of(filename), words.name_parts(name)) == is_contradiction
}
