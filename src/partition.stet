// Divides shots by their keys and at pauses. Companions, sessions and bursts are all found this
// way.
import ./expressions { Expression }
import ./file_path { key_of }
import ./shot_order { in_time_order }
import ./shots { Shot }
import ./values { Value }

// The `by` and `split after` of a statement.
pub data Division { keys: List<Expression>, longest_pause: Duration? }

// The members are positions in the list of shots, in time order.
pub data Part { key: List<Value>, members: List<Size> }

// Returns the parts in the order that they start. If pauses matter, the shots of one key that have
// no time make a part of their own.
pub fn Division.parts_of(self, shots: [Shot]) -> List<Part> {
  // Each shot is in one part.
  claim if succeeds {
    every at: Size {
      result.sum(part => part.members.count_of(at)) == if at < shots.size { 1 } else { 0 }
    }
  }

  claim if succeeds {
    every part in result {
      every at in part.members {
        at < shots.size and @key_for(shots[at]) returns key and key == part.key
      }
    }
  }

  claim if succeeds {
    every shot in shots { @key_for(shot) returns _ }
  }

  claim if succeeds and @longest_pause is none { result.all_distinct(part => part.key) }

  var parts = List<Part>(), latest = Map<List<Value>, (Size, Moment?)>()
  order = in_time_order(shots)
  for done, position in order {
    invariant every at: Size {
      parts.sum(part => part.members.count_of(at)) == order[..done].count_of(at)
    }

    invariant every part in parts {
      every at in part.members {
        at < shots.size and @key_for(shots[at]) returns key and key == part.key
      }
    }

    invariant every at in order[..done] { @key_for(shots[at]) returns _ }
    invariant every key, entry in latest { entry.0 < parts.size and parts[entry.0].key == key }
    invariant if @longest_pause is none {
      every at, part in parts { latest.get(part.key) is some(entry) and entry.0 == at }
    }

    shot = shots[position]
    key = @key_for(shot)
    if edit latest.get(key) is some((part, previous)) and not @is_split(previous, shot.time()) {
      parts[part].members.push(position)
      previous = shot.time()
    } else {
      latest[key] = (parts.size, shot.time())
      parts.push(Part { key, members: [position] })
    }
  }

  parts
}

pub fn Division.key_for(self, shot: Shot) -> List<Value> {
  claim if succeeds {
    result.size == @keys.size and every i, expression in @keys {
      if expression is :variable(slot) and shot.slots.get(slot) is some(:text(text)) {
        result[i] is :text(key) and key == key_of(text)
      }
    }
  }

  @keys.map(expression => as_key(shot.evaluate(expression)))
}

fn Division.is_split(self, previous: Moment?, next: Moment?) -> Bool {
  longest = @longest_pause else return false
  if (previous, next) is (some(a), some(b)) { b - a > longest } else { previous != next }
}

fn as_key(value: Value) -> Value {
  match value {
    :text(text) => :text(key_of(text))
    :missing(_) => :missing("")
    else => value
  }
}
