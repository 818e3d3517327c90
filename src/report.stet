// Shows a renaming to the person who has to approve it.
import unicode
import zone
import ./listing { Listing }
import ./moves { Move }
import ./renaming { Renaming }
import ./script { Script }

pub fn moves_table(renaming: Renaming) -> Text {
  "Plan:\n{numbered(renaming.plan.moves)}\nReverse:\n{numbered(renaming.plan.undo)}"
}

fn numbered(moves: [Move]) -> Text {
  var rows = List<List<Text>>()
  for at, move in moves { rows.push(["{at + 1}", move.from.text, "->", move.to.text]) }
  unicode.format_table(rows, [:right])
}

// Lists the files by their corrected times, which shows whether the clocks now agree.
pub fn names_table(renaming: Renaming) -> Text {
  var rows: List<List<Text>> = [["Time", "Old name", "New name", "Rule"]]
  in_order =
    renaming.renames.sorted_by(rename => (rename.time is none, rename.time else Moment.epoch()))
  for rename in in_order {
    time = rename.time.map(moment => zone.format("%F %T%.f", moment)) else "-"
    rule: Text = match rename.rule {
      :kept => "kept"
      :pinned => "pinned"
      :line(line) => "line {line}"
    }

    rows.push([time, rename.from.text, rename.to.text, rule])
  }

  unicode.format_table(rows, [])
}

// Returns any warnings, and then the totals.
pub fn summary(renaming: Renaming, script: Script, listing: Listing) -> Text {
  var text = ""
  for (first, second) in renaming.parted_files(listing) {
    text += "warning: \"{first.text}\" and \"{second.text}\" will no longer share a base name\n"
  }

  if script.has_pin() {
    pinned = renaming.renames.count(rename => rename.rule is :pinned)
    text += "Pinned files: {pinned.with_commas()}.\n"
  }

  renamed = renaming.renames.count(rename => rename.from != rename.to)
  files = renaming.renames.size.with_noun("file", "files")
  moves = renaming.plan.moves.size.with_noun("move", "moves")
  text + "The plan renames {renamed.with_commas()} of {files} in {moves}."
}
