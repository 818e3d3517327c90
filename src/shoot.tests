import zone
import ./helpers { shoot_after }

const cameras = """
  path,time,camera
  a.cr3,2026-06-20 23:30:00,R5
  b.nef,2026-06-20 23:30:00,Z6
  notes.txt,,
  """

fn run(source: Str) -> Shoot { shoot_after(source, cameras) }

fn times(source: Str) -> List<Text> {
  run(source).shots.filter_map(shot => shot.time()).map(moment => zone.format("%d %R", moment))
}

test "shifts add up, for the shots that they select" {
  expect times("shift 1h if camera == \"Z6\"\r\nshift -10m") == ["20 23:20", "21 00:20"]
}

test "a variable keeps the value that it had when it was defined" {
  expect times("let shown = time  shift 1h  shift time - shown") == ["21 01:30", "21 01:30"]
}

test "a kept file is left out of later steps" {
  shoot = run(`keep if missing(time)  let check = 1 / if ext == "txt" then 0 else 1`)
  expect shoot.kept.map(file => file.path.text) == ["notes.txt"]
  expect shoot.shots.size == 2
}

test "a file is kept or pinned, and never both" {
  shoot = run(`pin if camera != "R5"  keep if missing(time)`)
  expect shoot.kept.map(file => file.path.text) == ["notes.txt"]
  expect shoot.pinned.map(shot => shot.files[0].path.text) == ["b.nef"]
  expect shoot.files().map(file => file.path.text) == ["a.cr3", "notes.txt", "b.nef"]
}

test "a step that fails gives its line and the file" {
  expect run("\nshift 9000y") fails RunError {
    line: 2,
    message: `for "a.cr3", this gives a time that's out of range`,
  }

  expect run("shift 1s * number(camera)") fails RunError { line: 1, .. }
}

// A cell with only a space is blank, and others are trimmed.
const ratings = ["", " ", "0", "5", " 5"]

// What a condition sees of one file.
type Seen { own: Text, shots: Text, is_sidecar: Bool }

table Condition | source: Str {
  rated         | `keep if rating == "5"`
  not_rated     | `keep if rating != "5"`
  unrated       | `keep if missing(rating)`
  by_heading    | `keep if column("Rating") == "5"`
  in_sidecar    | `keep if rating == "5" and ext == "xmp"`
  by_variable   | `let stars = rating  keep if stars == "5"`
  shadowed      | `let rating = rating  keep if rating == "5"`
  differing     | `let stars = rating ?? ""  keep if (rating ?? "") != stars`
}

fn Condition.holds(self, seen: Seen) -> Bool {
  rating = if seen.own == "" { seen.shots[..] } else { seen.own[..] }
  match self {
    :rated | :by_heading => rating == "5"
    :not_rated => rating != "5"
    :unrated => rating == ""
    :in_sidecar => rating == "5" and seen.is_sidecar
    :by_variable | :shadowed => seen.shots == "5"
    :differing => rating != seen.shots
  }
}

test "a whole shot stays just if the condition holds for one of its files, whatever their cells" {
  condition = each(Condition.all)
  source = condition.source.replace("keep", each("keep", "pin"))  // `pin` sees files the same way.
  for choice in 0..ratings.size.pow(3) {
    cells = [0, 1, 2].map(place => copy ratings[choice / ratings.size.pow(place) % ratings.size])
    rows = "rating,path\n{cells[0]},a.cr3\n{cells[1]},a.jpg\n{cells[2]},a.xmp"
    shots = cells.first_where(cell => not cell.is_blank())?.trim() else ""
    stays = [0, 1, 2].any(at => condition.holds(Seen {
      own: cells[at].trim(),
      shots,
      is_sidecar: at == 2,
    }))

    shoot = shoot_after(source, rows)
    staying = shoot.kept.size + shoot.pinned.sum(shot => shot.files.size)
    expect (rows, staying) == (rows, if stays { 3 } else { 0 })
  }
}
