// Extensions, possessives and built-in words, none of which may lend a name a letter.
import ../clues
import ./helpers { every_priya, ignoring, in_each_case, outcome, priya_scores, priyas, scored }

test "an extension isn't a part of a classmate's name" {
  expect scored("Farhan Khan.md", ["Farhan Khan", "Mohammed Farhan Khan"]) == "too_close 90 80"
  expect scored("Priya.pptx", ["Priya Nair", "Priya P"]) == "weak_match 40 40"
  expect outcome("21CS001.pages") == "21cs001"
}

test "no usual type of document, picture or archive changes anyone's score" {
  extensions = """
    pdf doc docx docm dotx odt ott rtf txt wps pages md tex html htm ppt pptx odp xls xlsx
    jpg jpeg jfif png heic heif webp gif bmp tif tiff svg zip rar
    """

  for extension in extensions.words() {
    for filename in ["Priya.{extension}", "Priya (1).{extension.upper_ascii()}"] {
      expect priya_scores(filename) == priya_scores("Priya")
    }
  }

  // Only an extension is set aside, and not whatever follows a dot.
  name = each("Priya.S", "Priya.Sharma", "Md.Priya", "Priya Md", "Priya.Md.pdf")
  expect priya_scores(name) == priya_scores(name.replace(".", " "))
}

test "the s of a possessive isn't a classmate's initial" {
  filename = each("PRIYA'S RESUME.pdf", "Priya'sResume.pdf", "Priya's(final).pdf", "Priya`s CV.pdf")
  expect outcome(filename, priyas()) == "weak_match"
  expect outcome("21CS001 {filename}", priyas()) == "21cs001"
}

test "a possessive changes nobody's score, however it's written" {
  name = each("Priya", "Priya D'Souza", "Priya S")
  apostrophe = each("'", "’", "‘", "`", "´", "ʼ")
  rest = each("", ".pdf", " CV.pdf", "Resume.pdf", "CV.pdf", "(final).pdf", ", 2027.pdf")
  filename = "{name}{apostrophe}s{rest}"
  for written in [filename, filename.upper_ascii(), filename.lower_ascii()] {
    expect priya_scores(written) == priya_scores(name)
  }
}

fn built_in_words() -> List<Text> {
  words = "cv cvs resume resumes final updated new draft old my it cse btech copy pdf dec"
  words.words().list().flat_map(word => in_each_case(word))
}

test "built-in words mean the same joined as apart, whatever their capitals" (picks: [u8; 2]) {
  (roster, words) = (every_priya(), built_in_words())
  for name in ["Priya", "Priya V"] {
    scores = priya_scores(name, roster)
    for first in words + ["B.Tech", "2nd", "28TH"] {
      for size in 0..=2 {
        items = [first] + picks[..size].map(pick => words[Int(pick) % words.size])
        (apart, together) = ("{name} {items.join(" ")}.pdf", "{name} {items.join("")}.pdf")
        expect (together, priya_scores(together, roster)) == (together, scores)
        expect clues.read(together, roster).marks == clues.read(apart, roster).marks
      }
    }
  }
}

test "a built-in word in capitals keeps its last letter, whatever it's run into" {
  word = each("CV", "IT", "OLD", "RESUME", "MYCV")
  for filename in ["{word}priya", "Priya{word}v2", "Priya{word}infosys", "Priya's{word}final"] {
    expect priya_scores(filename, ignoring(["infosys"], every_priya())) == priya_scores("Priya")
  }
}

test "an initial beside a built-in word is still read" {
  (filename, plain) = each(
    ("PRIYACVfinal", "Priya"),
    ("PRIYA'SCVfinal", "Priya"),
    ("PRIYAVfinal", "Priya V"),
    ("Priya NCVfinal", "Priya N"),
    ("Priya Sresume", "Priya S"),
    ("PriyaResumeS", "Priya S"),
    ("Priya CSharma", "Priya C Sharma"),
    ("Priya 2 ND", "Priya ND"),
    ("Priya 21CS002nd", "Priya 21CS002 ND"),
  )

  expect priya_scores(filename) == priya_scores(plain)
}

test "a letter that's no part of a built-in word or a version is an initial" {
  (filename, expected) = each(
    ("Priya B.E..pdf", "21cs001 55 0 0 0"),
    ("Priya v.2.pdf", "21cs002 10 65 10 0"),
    ("Priya CVR.pdf", "21cs003 10 10 65 -35"),
  )

  expect scored(filename, ["Priya B", "Priya Verma", "Priya Reddy", "Rahul Sharma"]) == expected
}

test "a name isn't taken for built-in words" {
  expect scored(each("RaviTresume", "RAVITresume"), ["Ravi Thomas"]) == "21cs001 65"
  expect scored("CVarun", ["Varun Chopra", "Arun"]).starts_with("21cs001 65")
  expect scored("maycv Thomas", ["May Thomas"]) == "21cs001 90"
  expect scored("Rao CVS", [each("CVS Rao", "C.V.S. Rao")]) == "21cs001 95"
  expect scored("21CS002 CVR Murthy", ["CVR Murthy", "Ramesh Murthy"])
    .starts_with("roll_contradicts")
  expect outcome("21CS001 {each("Marjan", "Janit")}.pdf") == "roll_contradicts_name"
}
