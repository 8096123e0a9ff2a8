// Locks, as a sentence names them.
import ./flight { Lock }

// Gives "Lock 7" or "Locks 1–2, 4 and 7–9". The locks go from the bottom up.
pub fn label_of(some_locks: [Lock]) -> Text {
  var ends = List<(Int, Int)>()
  for lock in some_locks {
    if ends.last()?.1 == lock - 1 { ends[ends.size - 1].1 = lock } else { ends.push((lock, lock)) }
  }

  var names = ends.map(((first, last)) => if first == last { "{first}" } else { "{first}–{last}" })
  final = names.pop() else return ""
  noun = if some_locks.size == 1 { "Lock" } else { "Locks" }
  if names.is_empty() { "{noun} {final}" } else { "{noun} {names.join(", ")} and {final}" }
}

pub const no_break_space = "\u{a0}"

pub fn with_locks_joined(text: Str) -> Text {
  text.replace("ock ", "ock{no_break_space}").replace("ocks ", "ocks{no_break_space}")
}

// Keeps "locks 1–2" on one line where there can be no markup, as in a question or a refusal. The
// word joiner isn't drawn.
pub fn unbroken(text: Str) -> Text { with_locks_joined(text).replace("–", "–\u{2060}") }

expect label_of([1, 2, 4, 7, 8, 9]) == "Locks 1–2, 4 and 7–9"
expect unbroken("Lock 3 or locks 1–2") == "Lock\u{a0}3 or locks\u{a0}1–\u{2060}2"
