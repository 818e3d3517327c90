import ./helpers { path }

test "a path has a folder and a name" {
  expect path("Card/DCIM/a.jpg").folder() == "Card/DCIM"
  expect path("Card/DCIM/a.jpg").name() == "a.jpg"
  expect path("Card/DCIM/a.jpg").folder_keys() == ["card", "card/dcim"]
  expect path("a.jpg").folder() == ""
  expect path("a.jpg").name() == "a.jpg"
}

test "a path can't leave the shoot, or have a second spelling" {
  expect FilePath.read(each("", "/a", "a/", "a//b", "./a", "../a", "a/../b", "a\u{0}")) is none
}

test "case and the encoding of accents are ignored, but accents count" {
  expect key_of("IMG.JPG") == key_of("img.jpg")
  expect key_of("ÉGLISE") == key_of("e\u{301}glise")
  expect key_of("Straße") == key_of("STRASSE")
  expect key_of("Işık") == key_of("IŞIK")
  expect key_of("İzmir") == key_of("izmir")
  expect key_of("İ\u{323}") == key_of("i\u{323}")
  expect key_of("iż") != key_of("iz")
  expect key_of("\u{212a}") == key_of("k")
  expect key_of("église") != key_of("eglise")
}

test "changing a name's case never changes its key" (name: Text) {
  expect key_of(unicode.upper(unicode.nfd(name))) == key_of(name)
  expect key_of(unicode.lower(name)) == key_of(name)
}

// Planes 0 to 2 have all the characters with another case or another encoding.
test "every character has the key of its other cases and encodings" {
  set_time_limit(120s)
  block = each(0..3)
  for code in block * 0x1_0000..(block + 1) * 0x1_0000 {
    char = Char.of(u32(code)) else continue
    text = "{char}"
    if key_of(text).starts_with(".") { expect char == '.' }  // A hidden stem is never a photo's.
    forms = [
      "{unicode.upper_char(char)}",
      "{unicode.lower_char(char)}",
      "{unicode.title_char(char)}",
      "{unicode.fold_char(char)}",
      unicode.upper(text),
      unicode.fold_full(text),
      unicode.nfd(text),
      unicode.nfc(text),
    ]
    for form in forms {
      if form != text { expect (code, key_of(form)) == (code, key_of(text)) }
    }
  }
}
