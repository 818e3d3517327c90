import zone
import ./helpers { shoot_after }

const cameras = """
  path,time,camera
  a.cr3,2026-06-20 23:30:00,R5
  b.nef,2026-06-20 23:30:00,Z6
  notes.txt,,
  """

fn run(source: Str) -> Shoot { shoot_after(source, cameras) }

fn times(source: Str) -> List<Text> {
  run(source).shots.filter_map(shot => shot.time()).map(moment => zone.format("%d %R", moment))
}

test "shifts add up, for the shots that they select" {
  expect times("shift 1h if camera == \"Z6\"\r\nshift -10m") == ["20 23:20", "21 00:20"]
}

test "a variable keeps the value that it had when it was defined" {
  expect times("let shown = time  shift 1h  shift time - shown") == ["21 01:30", "21 01:30"]
}

test "a kept file is left out of later steps" {
  shoot = run(`keep if missing(time)  let check = 1 / if ext == "txt" then 0 else 1`)
  expect shoot.kept.map(file => file.path.text) == ["notes.txt"]
  expect shoot.shots.size == 2
}

test "a step that fails gives its line and the file" {
  expect run("\nshift 9000y") fails RunError {
    line: 2,
    message: `for "a.cr3", this gives a time that's out of range`,
  }

  expect run("shift 1s * number(camera)") fails RunError { line: 1, .. }
}
