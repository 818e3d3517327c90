// Fits a group's other shots in among its pinned ones.
import ./file_path { name_order }
import ./functions { last_digits }
import ./listing { File }
import ./shots { Shot, folder_text }
import ./values { Value }

// The shots between two pinned ones, or between one and an end of the group. Each neighbor is the
// file that pinned its shot.
type Run { previous: File?, next: File?, size: Size }

pub data Fit { home: Value, slot: Value }

// `members` are the positions of a group's shots, in its order. Returns an item for each, which is
// none if that shot is pinned, or if no shot is.
pub fn fit_among_pinned(shots: [Shot], members: [Size]) -> List<Fit?> {
  var fits = List<Fit?>(), previous: File? = none
  for at, member in members {
    pin = shots[member].pin else continue
    next = shots[member].files[pin]
    fits.extend(Run { previous, next, size: at - fits.size }.fits())
    fits.push(none)
    previous = next
  }

  fits + Run { previous, next: none, size: members.size - fits.size }.fits()
}

fn Run.fits(self) -> List<Fit?> {
  neighbor = @previous else @next else return List.filled(@size, none)
  home = Value.text(folder_text(neighbor))
  if @slots() is some(slots) { return slots.map(slot => Fit { home, slot: :text(slot) }) }

  next = @next else panic("with no next shot, the previous one's name is a prefix that fits")
  reason = "there's no room for a slot before the pinned \"{next.path.text}\""
  List.filled(@size, Fit { home, slot: :refused(reason) })
}

// Returns none if neither prefix fits.
fn Run.slots(self) -> List<Text>? {
  if @previous is some(previous) and @slots_with(previous.stem) is some(slots) { return slots }
  next = try @next
  @slots_with(try lowered(next.stem))
}

fn Run.slots_with(self, prefix: Str) -> List<Text>? {
  slots = List.filled_by(@size, at => "{prefix}_{(at + 1).zero_pad(3)}")
  if slots.all(slot => @has_room_for(slot)) { slots } else { none }
}

fn Run.has_room_for(self, slot: Str) -> Bool {
  if @previous is some(previous) and not sorts_before(previous.stem, slot) { return false }
  next = @next else return true

  // The next shot's name sets no bound where the numbering starts again.
  sorts_before(slot, next.stem)
    or (@previous is some(previous) and not sorts_before(previous.stem, next.stem))
}

fn sorts_before(a: Str, b: Str) -> Bool { name_order(a) < name_order(b) }

// Takes one from the last run of digits, at the same width. The run may be too long for an Int.
fn lowered(name: Str) -> Text? {
  (start, end) = try last_digits(name)
  at = start + try name.bytes[start..end].find_last_where(digit => digit != '0')
  "{name[..at]}{Char(name[at] - 1)}{"9".repeat(end - at - 1)}{name[end..]}"
}
