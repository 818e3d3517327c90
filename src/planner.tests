import ./helpers { path, played }

// Takes names that are separated by spaces.
fn planned(sources: Str, targets: Str) -> Text {
  result = plan(sources.words().map(path), targets.words().map(path))
  result.moves.map(move => "{move.from.text}>{move.to.text}").join(" ")
}

test "a file that stays has no move" { expect planned("a b", "a c") == "b>c" }

test "a chain starts at its free end" { expect planned("1 2 3", "2 3 4") == "3>4 2>3 1>2" }

test "a name is in the way even in another case" { expect planned("a B", "b c") == "B>c a>b" }

test "a swap goes through a temporary name beside the file" {
  expect planned("x/a y/b", "y/b x/a") == "y/b>y/shootname-1.tmp x/a>y/b y/shootname-1.tmp>x/a"
}

test "so does a change of case" {
  expect planned("a", "A") == "a>shootname-1.tmp shootname-1.tmp>A"
}

test "a temporary name isn't that of any file or folder, old or new" {
  expect planned("a SHOOTNAME-1.tmp shootname-2.tmp/b", "A shootname-3.tmp shootname-2.tmp/b")
    == "SHOOTNAME-1.tmp>shootname-3.tmp a>shootname-4.tmp shootname-4.tmp>A"
}

test "every renaming of four files works both ways, with one extra move for each cycle" {
  sources: List<Text> = ["a", "B", "c", "D"]
  names: List<Text> = ["a", "A", "b", "B", "c", "C", "d", "D", "e", "F"]
  for choice in 0..10_000 {
    targets = [1, 10, 100, 1000].map(place => copy names[choice / place % 10])
    if Set.of(targets.map(name => name.lower_ascii())).size < 4 { continue }
    result = plan(sources.map(name => path(name)), targets.map(name => path(name)))
    expect played(sources, result.moves) == targets
    expect played(targets, result.undo) == sources

    renamed = [0, 1, 2, 3].filter(file => sources[file] != targets[file])
    cycles = renamed.count(file => is_first_of_cycle(file, sources, targets))
    expect result.moves.size == renamed.size + cycles
  }
}

fn is_first_of_cycle(first: Int, sources: [Text], targets: [Text]) -> Bool {
  var file = first
  loop {
    file = sources.find_where(name => name.equals_no_case_ascii(targets[file])) else return false
    if file <= first { return file == first }
  }
}
