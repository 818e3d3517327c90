import ./file_path { FilePath }
import ./listing { read_listing }
import ./moves { Move }
import ./script { parse_script }
import ./shoot { Shoot, run_steps }

pub fn path(text: Str) -> FilePath { FilePath.read(text) else panic("the test's path is valid") }

pub fn shoot_after(steps: Str, rows: Str) -> Shoot {
  listing = read_listing(rows)
  run_steps(parse_script("{steps}\nname stem", listing.columns).steps, listing)
}

// Plays the moves on a disk that ignores case.
pub fn played(start: [Text], steps: [Move]) -> List<Text> {
  var disk = copy start
  for step in steps {
    expect not disk.any(name => name.equals_no_case_ascii(step.to.text))
    file = disk.find(step.from.text) else panic("the file that's moved isn't there")
    disk[file] = step.to.text
  }

  disk
}
