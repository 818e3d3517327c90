// Divides shots by their keys and at pauses. Companions, sessions and bursts are all found this
// way.
import ./expressions { Expression }
import ./file_path { key_of }
import ./shots { Shot }
import ./values { Value }

// The `by` and `split after` of a statement.
pub data Division { keys: List<Expression>, longest_pause: Duration? }

// The members are positions in the list of shots, in time order.
pub data Part { key: List<Value>, members: List<Size> }

// Ties stay in their order, which is by path. Shots with no time come last.
pub fn in_time_order(shots: [Shot]) -> List<Size> {
  var timed = List<(Moment, Size)>(), untimed = List<Size>()
  for position, shot in shots {
    if shot.time() is some(moment) {
      timed.push((moment, position))
    } else {
      untimed.push(position)
    }
  }

  timed.sorted().map(((_, position)) => position) + untimed
}

// Returns the parts in the order that they start. If pauses matter, the shots of one key that have
// no time make a part of their own.
pub fn Division.parts_of(self, shots: [Shot]) -> List<Part> {
  var parts = List<Part>(), latest = Map<List<Value>, (Size, Moment?)>()
  for position in in_time_order(shots) {
    shot = shots[position]
    key = @keys.map(expression => as_key(shot.evaluate(expression)))
    if edit latest.get(key) is some((part, previous)) and not @is_split(previous, shot.time()) {
      parts[part].members.push(position)
      previous = shot.time()
    } else {
      latest[key] = (parts.size, shot.time())
      parts.push(Part { key, members: [position] })
    }
  }

  parts
}

fn Division.is_split(self, previous: Moment?, next: Moment?) -> Bool {
  longest = @longest_pause else return false
  if (previous, next) is (some(a), some(b)) { b - a > longest } else { previous != next }
}

fn as_key(value: Value) -> Value {
  match value {
    :text(text) => :text(key_of(text))
    :missing(_) => :missing("")
    else => value
  }
}
