// The whole job, from a script and a listing to a plan.
import ./file_path { FilePath, join, key_of }
import ./listing { Listing }
import ./moves { lead_safely }
import ./naming { Rename, name_files }
import ./planner { Plan, plan }
import ./script { Script }
import ./shoot { Shoot, run_steps }

// There's a Rename for each file, in the listing's order.
pub data Renaming { renames: List<Rename>, plan: Plan }

pub fn work_out(script: Script, listing: Listing) -> Renaming {
  spec listed = listing.files.map(file => file.path)
  claim if succeeds { result.renames.map(rename => rename.from) == listed }
  claim if succeeds {
    lead_safely(listed, result.plan.moves, result.renames.map(rename => rename.to))
  }

  claim if succeeds {
    lead_safely(result.renames.map(rename => rename.to), result.plan.undo, listed)
  }

  named = name_files(script, run_steps(script.steps, listing))
  by_source = Map.of(named, rename => (rename.from.key, rename))
  sources = listing.files.map(file => file.path)
  renames = sources.map(from => Rename { ..by_source[from.key], from })
  Renaming { plan: plan(sources, renames.map(rename => rename.to)), renames }
}

// Returns the pairs of files that had the same folder and stem, and now have different base names.
// A script may mean that, but it's also what a mistake in `companions` looks like.
pub fn Renaming.parted_files(self, listing: Listing) -> List<(FilePath, FilePath)> {
  var firsts = Map<Text, (FilePath, Text)>(), parted = List<(FilePath, FilePath)>()
  for at, file in listing.files {
    base = key_of(@renames[at].to.name().trim_suffix(file.suffix))
    (first, first_base) =
      firsts.get_or_insert(key_of(join(file.path.folder(), file.stem)), (file.path, base))
    if base != first_base { parted.push((first, file.path)) }
  }

  parted
}
