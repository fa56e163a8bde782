test "an address is trimmed and put in lower case" {
  expect Address.read(each("p2@c.in", "P2@C.in", " p2@c.in\t", "\u{a0}P2@C.IN\r\n")) == "p2@c.in"
  expect Address.read("É@c") == "é@c"
}

test "an address has no spaces, and one @ with text on both sides" {
  text = each("", "NA", "@", "a@", "@c.in", "a@b@c.in", "a b@c.in", "a@c\t.in", "a\u{a0}b@c.in")
  expect Address.read(text) is none
}

test "an address has at most 254 bytes, once it's trimmed" {
  longest = "{"a".repeat(252)}@c"
  expect Address.read(" {longest} ") is not none
  expect Address.read("a{longest}") is none
  expect Address.read("é{longest[1..]}") is none
}

test "an address that's shown reads back as itself" (mailbox: Text, host: Text) {
  if Address.read("{mailbox}@{host}") is some(address) {
    expect Address.read(Str(address)) == address
  }
}
