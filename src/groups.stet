// Numbers groups, such as sessions and bursts, and the shots in them.
import ./partition { Division }
import ./runs { fit_among_pinned }
import ./shots { Shot, have_same_files, have_same_pins, time_slot }
import ./values { Kind, Value }

// What `group burst` tells each shot, as `burst.number` and so on.
pub table GroupField | kind: Kind | needs_pin: Bool {
  number             | :number    | false  // which group it is, among those in the same outer group
  serial             | :number    | false  // which group it is in the whole shoot
  index              | :number    | false  // which shot of the group this is
  size               | :number    | false
  start              | :time      | false
  home               | :text      | true  // the folder of the pinned shot that it's next to
  slot               | :text      | true  // a name that sorts between the pinned ones around it
}

// If the groups are inside others, the division's first key is the outer group's serial. `fields`
// are those that each shot stores.
pub data Grouping { name: Text, fields: List<GroupField>, division: Division, is_nested: Bool }

pub fn add_group_fields(edit shots: List<Shot>, grouping: Grouping) {
  claim have_same_files(shots, old shots) and have_same_pins(shots, old shots)

  if grouping.division.longest_pause is not none
      and shots.first_where(shot => shot.time() is none) is some(untimed) {
    fail untimed.error("there's no time to measure a pause by; try `keep if missing(time)`")
  }

  var counts = Map<Value?, Int>()
  for position, part in grouping.division.parts_of(shots) {
    outer: Value? = if grouping.is_nested { part.key[0] } else { none }
    counts.increment(outer)
    start = shots[part.members[0]].slots[time_slot]
    fits = fit_among_pinned(shots, part.members)
    for index, member in part.members {
      for field in grouping.fields {
        shots[member].slots.push(match field {
          :number => :number(counts[outer])
          :serial => :number(position + 1)
          :index => :number(index + 1)
          :size => :number(part.members.size)
          :start => start
          :home => fits[index]?.home else :missing("{grouping.name}.home")
          :slot => fits[index]?.slot else :missing("{grouping.name}.slot")
        })
      }
    }
  }
}
