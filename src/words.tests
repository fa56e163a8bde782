fn split(text: Str) -> Text { pieces(text).map(piece => piece.text).join(" ") }

expect split("RahulSharma_21CS045 (1).PDF") == "rahul sharma 21 cs 045 1 pdf"
expect split("RKSharma-RAHUL") == "rk sharma rahul"
expect split("José D'Souza") == "jose d souza"
expect split("राहुल_शर्मा") == "राहुल शर्मा"
expect split("２１ＣＳ") == "21 cs"
expect split("_ . \u{301}") == ""
expect pieces("21cs 45").map(piece => piece.is_attached) == [false, true, false]

expect roll_key("21/CS/045") == "21cs045" and roll_key("21cs045") == "21cs045"

fn parts(name: Str) -> Text { name_parts(name).map(part => part.text).join(" ") }

expect parts("K.S. Priya") == "k s priya" and parts("PRIYA KS") == "priya k s"
expect parts("Sharma, Om 2") == "sharma om"

test "usual spellings and small typos are misspellings" {
  (a, b) = each(
    ("pooja", "puja"),
    ("lakshmi", "laxmi"),
    ("karthik", "kartik"),
    ("sharma", "shrama"),
    ("rahul", "rahl"),
    ("subramanian", "subramanyam"),
  )

  expect Word(a).is_misspelling_of(Word(b)) and Word(b).is_misspelling_of(Word(a))
}

test "other names aren't" {
  (a, b) =
    each(("tarun", "varun"), ("amit", "ajit"), ("priya", "riya"), ("rohan", "rohit"), ("s", "sh"))
  expect not Word(a).is_misspelling_of(Word(b))
}

// The textbook table for the same four kinds of typo.
fn typo_count(a: [Char], b: [Char]) -> Int {
  var counts = List.filled_by(a.size + 1, i => List.filled_by(b.size + 1, j => i + j))
  for i in 1..=a.size {
    for j in 1..=b.size {
      changed = counts[i - 1][j - 1] + if a[i - 1] == b[j - 1] { 0 } else { 1 }
      counts[i][j] = min(changed, min(counts[i - 1][j], counts[i][j - 1]) + 1)
      if i > 1 and j > 1 and a[i - 1] == b[j - 2] and a[i - 2] == b[j - 1] {
        counts[i][j] = min(counts[i][j], counts[i - 2][j - 2] + 1)
      }
    }
  }

  counts[a.size][b.size]
}

type Letter = Char where it is 'a' | 'b' | 'c'
type FewLetters = List<Letter> where it.size <= 6

test "typos are counted as the textbook counts them" (a: FewLetters, b: FewLetters) {
  (x, y) = (a.map(letter => Char(letter)), b.map(letter => Char(letter)))
  for typos in 0..=2 {
    expect is_within_typos(x, y, typos) == (typo_count(x, y) <= typos)
  }
}

test "any text splits into pieces that aren't empty" (text: Text) {
  expect pieces(text).all(piece => not piece.text.is_empty())
  _ = name_parts(text)
}
