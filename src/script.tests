fn mistake(text: Str) -> Text {
  _ = parse_script(text, ["path", "time", "camera"]) catch e {
    return "{e.line}:{e.column}: {e.message}"
  }

  "none"
}

test "a mistake is reported where it is" {
  expect mistake("# Clocks\nshift 5") == "2:7: expected a duration, but this is a number"
  expect mistake("keep camera") == "1:6: expected `if`"
  expect mistake("let Time = 1") == "1:5: time already has a meaning, so choose another name"
  expect mistake("group a in b") == "1:12: expected the name of an earlier group"
  expect mistake("group a split after -1s") == "1:21: expected a plain duration, such as 20m"
  expect mistake("companions") == "1:11: expected `by`, and what companions share"
  expect mistake("let a = a").starts_with("1:9: a is unknown here")
  expect mistake("let a = 1 2").starts_with("1:11: expected a statement")
}

test "statements come in stages" {
  expect mistake("") == "1:1: the script needs a `name` statement"
  expect mistake("name stem\nname ext") == "2:1: a script has only one `name`"
  expect mistake("name stem\nlet a = 1") == "2:1: `let` has to come before `name`"
  expect mistake("fallback stem\nname ext") == "2:1: `name` has to come before `fallback`"
  expect mistake("keep if missing(time)\nshift 1h") == "2:1: `shift` has to come before `keep`"
  expect mistake("group a\ncompanions by stem") == "2:1: `companions` has to come before `group`"
}

// A sample of each statement, and the statements that can't come after it.
const statement_samples = [
  ("let a = 1", ""),
  ("shift 1h", ""),
  ("companions by stem", ""),
  ("keep if missing(time)", "shift companions"),
  ("pin if missing(time)", "shift companions pin"),
  ("group b", "shift companions pin"),
  ("into ext", "let shift companions keep pin group into"),
  (`extension "jpg"`, "let shift companions keep pin group into"),
  ("name stem", "let shift companions keep pin group into extension name"),
  ("fallback ext", "let shift companions keep pin group into extension name"),
]

test "of any two statements, the second is refused just if it's out of order or one too many" {
  (first, barred) = each(statement_samples)
  (second, _) = each(statement_samples)
  (earlier, later) = (first.cut(' ').0, second.cut(' ').0)
  message = mistake("{first}\n{second.replace("jpg", "png")}")
  if not barred.words().has(later) {
    expect message == "none" or message.ends_with("the script needs a `name` statement")
  } else if first == second {
    expect message == "2:1: a script has only one `{later}`"
  } else {
    expect message == "2:1: `{later}` has to come before `{earlier}`"
  }
}

test "a script has one `pin`, in the second stage and before any group" {
  pin = "pin if missing(time)"
  keep = "keep if missing(time)"
  expect mistake("shift 1h {keep} {pin} {keep} let a = 1 group b {keep} name stem") == "none"
  expect mistake("pin camera") == "1:5: expected `if`"
  expect mistake("{pin}\n{pin}") == "2:1: a script has only one `pin`"
  expect mistake("group a\n{pin}") == "2:1: `pin` has to come before `group`"
  expect mistake("name stem\n{pin}") == "2:1: `pin` has to come before `name`"
  expect mistake("{pin}\nshift 1h") == "2:1: `shift` has to come before `pin`"
  expect mistake("{pin}\ncompanions by stem") == "2:1: `companions` has to come before `pin`"
}

test "`pin` and `extension` can still be names, unlike the other statements' words" {
  expect mistake(`let pin = 1h  shift pin if pin > 0s  pin if pin > 0s  name stem`) == "none"
  expect mistake(`group Pin  group b in pin  name "{pin.index}"`) == "none"
  expect mistake(`let extension = ext  into extension  extension "a"  name extension`) == "none"
  expect mistake(`group extension by ext  name "{extension.index}"`) == "none"
  expect mistake("let keep = 1") == "1:5: keep already has a meaning, so choose another name"
}

test "any number of `extension` statements come after `into` and before `name`" {
  jpg = `extension "jpg"`
  expect mistake("into ext {jpg} for \"jpeg\", # Rare.\n\"jpe\" extension \"3FR\" name stem")
    == "none"
  expect mistake("{jpg}\ninto ext") == "2:1: `into` has to come before `extension`"
  expect mistake("{jpg}\nlet a = 1") == "2:1: `let` has to come before `extension`"
  expect mistake("{jpg}\ngroup a") == "2:1: `group` has to come before `extension`"
  expect mistake("name stem\n{jpg}") == "2:1: `extension` has to come before `name`"
  expect mistake(jpg) == "1:16: the script needs a `name` statement"
}

test "an extension that isn't plain is refused, and shown as it was written" {
  source = each(
    `""`,
    `".jpg"`,
    `"tar.gz"`,
    `"a b"`,
    `"a_b"`,
    `"a/b"`,
    `"é"`,
    `"{ext}"`,
    `"{unknown}"`,
    `"{"jpg"}"`,
    `"\{a"`,
    `"a}"`,
    `"a\"b"`,
    `"a\\"`,
    `jpg`,
    `3`,
  )
  message = "an extension is only ASCII letters and digits, in quotes, but this is {source}"
  expect mistake("extension {source} name \"x\"") == "1:11: {message}"
  expect mistake("extension \"x\" for \"y\", {source} name \"x\"") == "1:24: {message}"
}

test "an `extension` statement can't be left unfinished" {
  expect mistake("extension") == "1:10: expected an extension, in quotes"
  expect mistake(`extension "a" for`) == "1:18: expected an extension, in quotes"
  expect mistake(`extension "a" for "b", name stem`).ends_with("but this is name")
  expect mistake("extension \"jpg\r\nname \"x\"").ends_with(`but this is "jpg`)
}

test "an extension is listed only once, in any case" {
  first = each(`"jpg" for`, `"x" for "jpg",`, `"jpg" extension`, `"x" for "jpg" extension "y" for`)
  expect mistake("extension {first}\n\"JPG\" name stem")
    == `2:1: the extension "JPG" is listed twice, if case is ignored`
}
