import ./helpers { path }

test "a path has a folder and a name" {
  expect path("Card/DCIM/a.jpg").folder() == "Card/DCIM"
  expect path("Card/DCIM/a.jpg").name() == "a.jpg"
  expect path("Card/DCIM/a.jpg").folder_keys() == ["card", "card/dcim"]
  expect path("a.jpg").folder() == ""
  expect path("a.jpg").name() == "a.jpg"
}

test "a path can't leave the shoot, or have a second spelling" {
  expect FilePath.read(each("", "/a", "a/", "a//b", "./a", "../a", "a/../b", "a\u{0}")) is none
}

test "case and the encoding of accents are ignored, but accents count" {
  expect key_of("IMG.JPG") == key_of("img.jpg")
  expect key_of("ÉGLISE") == key_of("e\u{301}glise")
  expect key_of("Straße") == key_of("STRASSE")
  expect key_of("Işık") == key_of("IŞIK")
  expect key_of("\u{212a}") == key_of("k")
  expect key_of("église") != key_of("eglise")
}

test "changing a name's case never changes its key" (name: Text) {
  expect key_of(unicode.upper(unicode.nfd(name))) == key_of(name)
  expect key_of(unicode.lower(name)) == key_of(name)
}
