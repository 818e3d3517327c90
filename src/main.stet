// shootname SCRIPT LISTING [--names] [--out FOLDER]
//
// Only this module reads or writes anything, and it never touches the photos.
import cli
import file_trees
import io
import scan
import system
import ./listing { Listing, ListingError, read_listing }
import ./plan_files
import ./planner { Plan }
import ./renaming { work_out }
import ./report
import ./script { parse_script }
import ./shoot { RunError }

// Plans how to rename a whole shoot, and how to reverse that. It moves no files itself.
data Options {
  script: cli.File,         // the renaming script
  listing: cli.FileOrDash,  // a CSV file with a row for each file, or - for standard input
  names: Bool,              // show each file's corrected time and new name, instead of the moves
  out: cli.File?,           // save both plans in this new folder, instead of printing them
}

Options is cli.Cli {
  script as "SCRIPT", listing as "LISTING", out as "--out FOLDER"
}

const exit_mistake: u8 = 1
const exit_unreadable: u8 = 2
const exit_unwritable: u8 = 3

type Failure { exit_code: u8, message: Text }

fn read_text(path: Path?, name: Str) -> Text {
  io.reader_or_stdin(path).read_all().into_text()
    else fail Failure { exit_code: exit_unreadable, message: "{name}: this isn't UTF-8 text" }
}

// The folder appears whole or not at all, so there's never a plan without its reverse. It has to be
// new, since an old one may hold the only way back from an earlier renaming.
fn save(plan: Plan, listing: Listing, folder: cli.File) {
  listed = listing.files.map(file => file.path)
  files = plan_files.files_for(plan, listed, id: Random.below(Size.largest()))
  options = system.TreeOptions { max_total_bytes: Size.largest(), mode: 0o666 }
  file_trees.save_tree_with(folder.path(), options, tree => {
    for (name, text) in files { tree.add_file(name, add => add(text)) }
  }) catch e {
    fail Failure { exit_code: exit_unwritable, message: "can't save {folder.text()}: {e}" }
  }
}

fn print(text: Str) {
  io.with_stdout(add => add(text)) catch e {
    fail Failure { exit_code: exit_unwritable, message: "the output is incomplete: {e}" }
  }
}

fn run(options: Options) {
  source = read_text(options.script.path(), options.script.text())
  listing = read_listing(read_text(options.listing.path(), options.listing.text()))
  script = parse_script(source, listing.columns)
  renaming = work_out(script, listing)
  if options.out is some(folder) { save(renaming.plan, listing, folder) }
  if options.names {
    print(report.names_table(renaming))
  } else if options.out is none {
    print(report.moves_table(renaming))
  }

  io.print_error(report.summary(renaming, script, listing))
}

fn main() -> u8 {
  options = cli.read<Options>("shootname") catch e { return cli.report(e) }
  run(options) catch failure {
    (script, listing) = (options.script.text(), options.listing.text())
    (code, message) = match failure {
      scan.ParseError(e) => (exit_mistake, "{script}:{e.line}:{e.column}: {e.message}")
      RunError(e) => (exit_mistake, "{script}:{e.line}: {e.message}")
      ListingError(e) => (exit_mistake, "{listing}:{e.line}: {e.message}")
      io.Error(e) => (exit_unreadable, "{e}")
      Failure(e) => (e.exit_code, e.message)
    }

    io.print_error("shootname: {message}")
    return code
  }

  0
}
