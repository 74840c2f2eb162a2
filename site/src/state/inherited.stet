// The open rhythm and the library are each kept in a slot in the area `:unsent`, which outlasts a
// crash. Older builds kept them under the same keys in the usual area.
//
// Each makes its own slot, since `stet check` guards a key only if it's written out in that call.
import json { Json }
import storage

// What an older build kept. It's only read, and stands in for today's slot until the first change.
pub helper inherited_slot<T: Json + Copy + Owned>(key: Str, default: T, parse: fn(Str) -> T?) {
  live older = storage.slot(key, default, from_text: parse)

  pub live value = @older.value

  // Whether whichever of the two is in use can't be read.
  pub fn is_unreadable_with(current: storage.slot<T>) -> Bool {
    current.is_unreadable or (current.found is none and @older.is_unreadable)
  }
}
