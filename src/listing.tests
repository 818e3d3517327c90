fn refusal(text: Str) -> Text {
  _ = read_listing(text) catch e { return "{e.line}: {e.message}" }
  "accepted"
}

test "a listing has paths, times and any other columns" {
  listing = read_listing("Camera, Path ,time\nR5,\"a,b.jpg\",2026-06-20 10:00:00\n,c.xmp,\n")
  expect listing.columns == ["camera", "path", "time"]
  expect listing.files.map(file => file.path.text) == ["a,b.jpg", "c.xmp"]
  expect listing.files.map(file => file.time) == [read_time("2026-06-20 10:00:00"), none]
  expect listing.files[0].cells[0] == "R5"
}

test "ExifTool's headings are understood, and its finer time is preferred" {
  listing = read_listing("""
    SourceFile,DateTimeOriginal,SubSecDateTimeOriginal
    ./a.jpg,2026:06:20 10:00:00,2026:06:20 10:00:00.25+02:00
    ./b.jpg,2026:06:20 11:00:00,
    ./c.jpg,0000:00:00 00:00:00,
    """)
  expect listing.files[0].path.text == "a.jpg"
  expect listing.files.map(file => file.time)
    == [read_time("2026-06-20 10:00:00.25"), read_time("2026-06-20 11:00:00"), none]
}

test "a clock that was never set gives no time in ExifTool's finer column either" {
  listing = read_listing("SourceFile,SubSecDateTimeOriginal\na.jpg,0000:00:00 00:00:00.00+02:00")
  expect listing.files[0].time is none
}

test "zeros are no time in just the forms that a real time can have" {
  mark = each(":", "-", "/")
  rest = each(" ", "T", "_") + "00:00:00" + each("", ".00", ".25") + each("", "Z", "-07:00", "+x")
  zeros = "path,time\na,0000{mark}00{mark}00{rest}"
  if read_time("2026{mark}06{mark}20{rest}") is none {
    expect refusal(zeros).contains("isn't a time")
  } else {
    expect read_listing(zeros).files[0].time is none
  }
}

test "a time is unknown if all of its fields are blank, and refused if only some are" {
  fields = [
    each("    ", "2026"),
    each("  ", "06"),
    each("  ", "20"),
    each("  ", "12"),
    each("  ", "30"),
    each("  ", "59"),
  ]
  rows = "path,time\na,{fields[..3].join(":")} {fields[3..].join(":")}"
  match fields.count(field => field.is_blank()) {
    0 => expect read_listing(rows).files[0].time == read_time("2026-06-20 12:30:59")
    6 => expect read_listing(rows).files[0].time is none
    else => expect refusal(rows).contains("isn't a time")
  }
}

test "any spaces and colons leave the time to the next column, and nothing else does" (
  are_colons: List<Bool>,
) {
  blank = are_colons.map(is_colon => if is_colon { ":" } else { " " }).join("")
  rows = "path,DateTimeOriginal,SubSecDateTimeOriginal\na,2026:06:20 10:00:00,{blank}"
  expect read_listing(rows).files[0].time == read_time("2026-06-20 10:00:00")
  for rest in ["0", ".00", "+02:00", "-"] { expect refusal(rows + rest).contains("isn't a time") }
}

test "a name is split into a stem and a suffix" {
  listing = read_listing("path\n.hidden\na.CR3\nb/a.cr3.xmp\nnotes\nnotes.txt\nv1.2.jpg")
  expect listing.files.map(file => "{file.stem}|{file.suffix}")
    == [".hidden|", "a|.CR3", "a|.cr3.xmp", "notes|", "notes|.txt", "v1.2|.jpg"]
}

test "files are sorted by path, with numbers by their value" {
  listing = read_listing("path\nb10\nB9\nb100\na\nb09\nb0")
  expect listing.files.map(file => file.path.text) == ["a", "b0", "b09", "B9", "b10", "b100"]
}

test "a mistake is reported with its line" {
  expect refusal("") == "1: no column is called path"
  expect refusal("path\na.jpg\n./A.JPG") == `3: "A.JPG" is also on line 2, if case is ignored`
  expect refusal("path\nCard\ncard/a") == `2: "Card" is a folder, and only files can be listed`
  expect refusal("path\n../a").starts_with(`2: "../a" isn't a plain path`)
  expect refusal("path,time\na,noon").starts_with(`2: "noon" isn't a time`)
  expect refusal("path,time\na,\nb").starts_with("3: ")
}
