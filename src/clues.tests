import ./roster { Student }

fn roster_of(rolls: [Str]) -> Roster {
  Roster(rolls.map(roll => Student { roll, name: "May Thomas" }))
}

// The clues in one line. A roll number has a #, or a ~ if it's weak, and a stray has a ?.
fn summary(filename: Str, rolls: [Str] = ["21CS045", "21/EC/007"]) -> Text {
  clues = read(filename, roster_of(rolls))
  (
    clues.rolls.map(roll => if roll.is_weak { "~{roll.key}" } else { "#{roll.key}" })
      + clues.strays.map(stray => "?{stray}")
      + clues.words.map(word => word.text)
  ).join(" ")
}

test "a roll number is found however it's punctuated" {
  filename = each("21CS045 Rahul", "rahul21cs045", "Rahul-21_cs_045", "21CS045_Rahul_21CS045")
  expect summary("{filename}.pdf") == "#21cs045 rahul"
}

test "a roll number is found, whatever is on either side of it" (before: Text, after: Text) {
  expect summary("{before} 21CS045 {after}").contains("#21cs045")
}

// The claims that use `has_roll_at` would say nothing if it were never true.
test "a claim sees a roll number where it's written" {
  (filename, at, has_roll) = each(
    ("Rahul 21-cs-045", 1, true),
    ("Rahul 21-cs-045", 2, false),
    ("Rahul 21CS0456", 1, false),
    ("Rahul 2", 1, true),
    ("Rahul v2", 2, false),
  )

  claim has_roll_at(pieces_of(filename), at, roster_of(["21CS045", "2"])) == has_roll
}

test "words that aren't names are dropped" {
  expect summary("Copy of Rahul_Sharma B.Tech CSE Resume FINAL v2 (1) 5Jan2027.docx.pdf")
    == "rahul sharma"
  expect summary("rahulresumefinal_20270105.pdf") == "rahul"
  expect summary("Priya.pptx.pdf") == "priya"
  expect summary("Priya's CV.pdf") == "priya"
  expect summary("Priya 'S21'.pdf", ["S21"]) == "#s21 priya"
  expect summary("D'souza May.pdf") == "d souza may"  // May is on the roster.
}

test "a v is a version or an initial" {
  expect summary("PriyaV2.pdf") == "priya"
  expect summary("Gaurav2.pdf") == "gaurav"
  expect summary("Priya V 2.pdf") == "priya v"
  expect summary("PriyaV21CS045.pdf") == "#21cs045 priya v"
}

test "what looks like a roll number, and isn't on the roster, is a stray" {
  expect summary("21CS099 Rahul") == "?21cs099 rahul"
  expect summary("21CS45 Rahul") == "?21cs45 rahul"
  expect summary("21CS0456 Rahul") == "?21cs0456 rahul"
  expect summary("1RV22ME001Rahul") == "?1rv22me001 rahul"
  expect summary("21MAR0045 Rahul", ["21BCE0045"]) == "?21mar0045 rahul"
  expect summary("21-13-45 Rahul", ["210105"]) == "?211345 rahul"
  expect summary("Rahul 045") == "?045 rahul"
  expect summary("Rahul 45") == "rahul"
  expect summary("CS-99 Rahul", ["CS01"]) == "?cs99 rahul"
  expect summary("CS2027 Rahul", ["CS1001"]) == "?cs2027 rahul"
  expect summary("Rahul CV 2027", ["CS1001", "1001"]) == "rahul"
}

test "a roll number that could be a count or a date is weak" {
  rolls: List<Str> = ["2", "007", "101", "2027", "20270105", "210105"]
  expect summary("2 x 007 x 2027 x 20270105", rolls) == "~2 ~007 ~2027 ~20270105 x x x"
  expect summary("99 x 100", ["99", "100"]) == "~99 #100 x"
  expect summary("21-01-05", rolls) == "~210105"
  expect summary("101 x 210105", rolls) == "#101 #210105 x"
  expect summary("Rahul v2 (2)", rolls) == "rahul"
  expect summary("Rahul (45)", ["45"]) == "~45 rahul"
}
