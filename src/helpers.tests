import ./file_path { FilePath }
import ./listing { read_listing }
import ./moves { Move }
import ./script { parse_script }
import ./shoot { Shoot, run_steps }

pub fn path(text: Str) -> FilePath { FilePath.read(text) else panic("the test's path is valid") }

pub fn shoot_after(steps: Str, rows: Str) -> Shoot {
  listing = read_listing(rows)
  run_steps(parse_script("{steps}\nname stem", listing.columns).steps, listing)
}

// Ignores case and the encoding of accents, for the letters that the tests use.
pub fn plain(text: Str) -> Text {
  text.lower_ascii().replace("é", "e\u{301}").replace("É", "e\u{301}").replace("ß", "ss")
}

pub fn is_inside(path: Str, folder: Str) -> Bool { plain(path).starts_with("{plain(folder)}/") }

// Plays the moves on a disk that ignores case, and on which a folder stays once it's been used.
pub fn played(start: [Text], steps: [Move]) -> List<Text> {
  var disk = copy start, ever_used = copy start
  for step in steps {
    expect not disk.any(name => plain(name) == plain(step.to.text))
    expect not disk.any(name => is_inside(step.to.text, name))
    expect not ever_used.any(name => is_inside(name, step.to.text))
    file = disk.find(step.from.text) else panic("the file that's moved isn't there")
    disk[file] = step.to.text
    ever_used.push(step.to.text)
  }

  disk
}
