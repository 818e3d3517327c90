// The whole job, from a script and a listing to a plan.
import ./companions { share_folder_and_stem }
import ./file_path { FilePath, join, key_of }
import ./listing { File, Listing }
import ./moves { are_distinct, keep_clear_of_folders, lead_safely }
import ./naming { Rename, go_with_each_other, is_outside, is_well_formed, name_files }
import ./planner { Plan, avoid_hidden_names, leave_alone, plan }
import ./script { Script }
import ./shoot { Shoot, joins_by_folder_and_stem, run_steps }
import ./shots { are_together }
import ./spellings { Spellings, sidecar_follows, spells_out }

// There's a Rename for each file, in the listing's order.
pub data Renaming { renames: List<Rename>, plan: Plan }

pub fn work_out(script: Script, listing: Listing) -> Renaming {
  spec listed = listing.files.map(file => file.path)
  claim if succeeds { result.renames.map(rename => rename.from) == listed }
  claim if succeeds {
    lead_safely(listed, result.plan.moves, result.renames.map(rename => rename.to))
  }

  claim if succeeds {
    lead_safely(result.renames.map(rename => rename.to), result.plan.undo, listed)
  }

  claim if succeeds { are_distinct(result.renames.map(rename => rename.to)) }

  claim if succeeds {
    keep_clear_of_folders(listed, result.plan.moves + result.plan.undo)
  }

  // A file that ends where it started, as one that stays does, is never moved in between.
  claim if succeeds {
    leave_alone(result.plan.moves, listed, result.renames.map(rename => rename.to))
      and leave_alone(result.plan.undo, listed, result.renames.map(rename => rename.to))
  }

  // No move takes a hidden file or makes one, even for a moment.
  claim if succeeds { avoid_hidden_names(result.plan.moves + result.plan.undo) }

  // Each new name is a base name and then the file's own suffix, respelled if the file moves.
  claim if succeeds {
    every i, file in listing.files {
      result.renames[i].to.has_name(result.renames[i].base, script.spellings.respelled(file.suffix))
        or (result.renames[i].to == file.path and result.renames[i].base == file.stem)
    }
  }

  // No extension changes unless the script lists it.
  claim if succeeds {
    every i, file in listing.files {
      any suffix: Str {
        result.renames[i].to.has_name(result.renames[i].base, suffix)
          and script.spellings.keeps_unlisted(file.suffix, suffix)
      }
    }
  }

  // If a companion's suffix spells out another's, its new name spells out the other's new name.
  claim if succeeds and run_steps(script.steps, listing) returns shoot {
    sidecars_follow_photos(result.renames, listing.files, shoot)
  }

  // Kept and pinned files stay where they are, companions get one base name, and other files in a
  // folder don't share one.
  claim if succeeds and run_steps(script.steps, listing) returns shoot {
    follow_the_rules(result.renames, listing.files, shoot, script.spellings)
  }

  // No move, in either direction, takes a file of a pinned shot or lands on one.
  claim if succeeds and run_steps(script.steps, listing) returns shoot {
    every shot in shoot.pinned {
      every file in shot.files {
        every move in result.plan.moves + result.plan.undo {
          move.from != file.path and move.to != file.path
        }
      }
    }
  }

  // With the usual companions, whatever else the script does, a sidecar isn't parted from its
  // photo. Files that stay may differ in case, as they did before.
  claim if succeeds and joins_by_folder_and_stem(script.steps) {
    every i, a in listing.files {
      every j, b in listing.files {
        if share_folder_and_stem(a, b) and a.path.is_hidden() == b.path.is_hidden() {
          result.renames[i].base == result.renames[j].base
            or (result.renames[i].to == a.path and result.renames[j].to == b.path)
        }
      }
    }
  }

  renames = renames_for(script, listing, run_steps(script.steps, listing))
  sources = listing.files.map(file => file.path)
  Renaming { plan: plan(sources, renames.map(rename => rename.to)), renames }
}

spec fn follow_the_rules(
  renames: [Rename],
  files: [File],
  shoot: Shoot,
  spellings: Spellings,
) -> Bool {
  renames.size == files.size and every i, a in files {
    renames[i].suits(a, shoot, spellings)
      and every j, b in files { go_with_each_other(shoot, a, renames[i], b, renames[j]) }
  }
}

spec fn sidecars_follow_photos(renames: [Rename], files: [File], shoot: Shoot) -> Bool {
  renames.size == files.size and every i, photo in files {
    every j, sidecar in files {
      if are_together(shoot.shots, photo, sidecar) and spells_out(sidecar.suffix, photo.suffix) {
        spells_out(renames[j].to.name(), renames[i].to.name())
      }
    }
  }
}

proof fn the_rules_keep_sidecars(
  renames: [Rename],
  files: [File],
  shoot: Shoot,
  spellings: Spellings,
) {
  require is_well_formed(shoot), follow_the_rules(renames, files, shoot, spellings)
  claim sidecars_follow_photos(renames, files, shoot)

  prove every i, photo in files {
    every j, sidecar in files {
      if are_together(shoot.shots, photo, sidecar) and spells_out(sidecar.suffix, photo.suffix) {
        spells_out(renames[j].to.name(), renames[i].to.name())
      }
    }
  } by {
    if are_together(shoot.shots, photo, sidecar) and spells_out(sidecar.suffix, photo.suffix) {
      prove not shoot.stays(photo) and not shoot.stays(sidecar)
      sidecar_follows(spellings, photo.suffix, sidecar.suffix)
    }
  }
}

fn renames_for(script: Script, listing: Listing, shoot: Shoot) -> List<Rename> {
  proved require every file: File { shoot.count_of(file) == listing.files.count_of(file) }
  claim if succeeds {
    follow_the_rules(result, listing.files, shoot, script.spellings)
  }

  claim if succeeds { sidecars_follow_photos(result, listing.files, shoot) }
  claim if succeeds {
    every first in result {
      every second in result { is_outside(first, second) }
    }
  }

  proof listed_files_are_well_formed(listing, shoot)
  by_source = Map.of(name_files(script, shoot), rename => (rename.from.key, rename))
  renames = listing.files.map(file => by_source[file.path.key])
  proof the_rules_keep_sidecars(renames, listing.files, shoot, script.spellings)
  renames
}

proof fn listed_files_are_well_formed(listing: Listing, shoot: Shoot) {
  require every file: File { shoot.count_of(file) == listing.files.count_of(file) }
  claim is_well_formed(shoot)
  claim every file in listing.files { shoot.has(file) }
}

// Returns the pairs of files that had the same folder and stem, and now have different base names.
// A script may mean that, but it's also what a mistake in `companions` looks like.
pub fn Renaming.parted_files(self, listing: Listing) -> List<(FilePath, FilePath)> {
  var firsts = Map<Text, (FilePath, Text)>(), parted = List<(FilePath, FilePath)>()
  for at, file in listing.files {
    base = key_of(@renames[at].base)
    (first, first_base) =
      firsts.get_or_insert(key_of(join(file.path.folder(), file.stem)), (file.path, base))
    if base != first_base { parted.push((first, file.path)) }
  }

  parted
}
