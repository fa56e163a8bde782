// How two names compare, which has to be the same both ways.
fn change(a: Str, b: Str) -> Str {
  expect is_same(a, b) == is_same(b, a)
  expect is_correction(a, b) == is_correction(b, a)
  expect replaces_a_part(a, b) == replaces_a_part(b, a)
  if is_same(a, b) {
    "same"
  } else if is_correction(a, b) {
    "corrected"
  } else if replaces_a_part(a, b) {
    "replaced"
  } else {
    "only initials"
  }
}

test change {
  "Priya Nair", "NAIR,PRIYA"               => "same"
  "Priya K.S.", "KS Priya"                 => "same"
  "A.K.Sharma", "Sharma AK"                => "same"
  "Anita D'Souza", "DSOUZA ANITA"          => "same"
  "Ian McDonald", "IAN MCDONALD"           => "same"
  "Sai-Krishna Rao", "Rao Krishna Sai"     => "same"
  "Ms. Priya Nair", "Nair, Miss Priya"     => "same"
  "Priya Ms", "Priya M.S."                 => "same"
  "MS Dhoni", "Ms Dhoni"                   => "corrected"
  "Priya Nair", "Priyaa Nair"              => "corrected"
  "Pooja", "Puja"                          => "corrected"
  "Priya Nair", "Priya"                    => "corrected"
  "Priya Nair", "Priya K N"                => "corrected"
  "R Kumar Sharma", "Rahul K Sharma"       => "corrected"
  "AK Sharma", "Anil Kumar Sharma"         => "corrected"
  "Sai Krishna Rao", "Saikrishna Rao"      => "corrected"
  "Amit A Kumar", "Amita Kumar"            => "corrected"
  "Amit Kumar 1", "Amit Kumar 2"           => "corrected"
  "Md Khan", "M.D. KHAN"                   => "same"
  "Md", "Muhammad"                         => "corrected"
  "Md Khan", "Mohammed Farhan Khan"        => "corrected"
  "Mohd Khan", "Muhammed Khan"             => "corrected"
  "Omkar Kr", "O Kumar Patil"              => "corrected"
  "Md Rahul Kumar", "Mohammed Rahul Kr"    => "corrected"
  "Priya KR", "Priya Krishnan Raman"       => "corrected"
  "Amit Kr Singh", "Anil Kumar Singh"      => "replaced"
  "Amit Kr Singh", "Rahul Kumar Singh"     => "replaced"
  "Md Farhan Khan", "Mohammed Danish Khan" => "replaced"
  "Priya Nair", "Priya Menon"              => "replaced"
  "Priya K Nair", "Priya S Nair"           => "replaced"
  "Amit Kumar", "Anil Kumar"               => "replaced"
  "Amit A Kumar", "A Anil Kumar"           => "replaced"
  "Priya Iyer", "Riya Prasad Iyer"         => "replaced"
  "Priya Nair", "P N"                      => "only initials"
  "Priya N", "P Nair"                      => "only initials"
}

test "any name without a title is the same in other capitals and in another order" (
  parts: List<Text>,
) {
  name = parts.join(" ")
  if words.pieces(name).any(piece => piece.may_be_title) { return }
  expect change(name, parts.reversed().join(" ")) == "same"
  if name.is_ascii() { expect change(name, name.upper_ascii()) == "same" }
}
