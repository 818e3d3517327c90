// Fits a group's other shots in among its pinned ones.
import ./listing { File }
import ./shots { Shot, folder_text }
import ./values { Value }

// The shots between two pinned ones, or between one and an end of the group. Each neighbor is the
// file that pinned its shot.
type Run { previous: File?, next: File?, size: Size }

pub data Fit { home: Value }

// `members` are the positions of a group's shots, in its order. Returns an item for each, which is
// none if that shot is pinned, or if no shot is.
pub fn fit_among_pinned(shots: [Shot], members: [Size]) -> List<Fit?> {
  var fits = List<Fit?>(), previous: File? = none
  for at, member in members {
    next = shots[member].pin else continue
    fits.extend(Run { previous, next, size: at - fits.size }.fits())
    fits.push(none)
    previous = next
  }

  fits + Run { previous, next: none, size: members.size - fits.size }.fits()
}

fn Run.fits(self) -> List<Fit?> {
  neighbor = @previous else @next else return List.filled(@size, none)
  List.filled(@size, Fit { home: :text(folder_text(neighbor)) })
}
