import ./file_path { FilePath }
import ./listing { read_listing }
import ./script { parse_script }
import ./shoot { Shoot, run_steps }

pub fn path(text: Str) -> FilePath { FilePath.read(text) else panic("the test's path is valid") }

pub fn shoot_after(steps: Str, rows: Str) -> Shoot {
  listing = read_listing(rows)
  run_steps(parse_script("{steps}\nname stem", listing.columns).steps, listing)
}
