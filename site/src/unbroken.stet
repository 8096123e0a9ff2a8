// A line may end after a space or a dash. This keeps "locks 1–2" on one line.
import ../../share/lock_words { no_break_space, with_locks_joined }

pub view Unbroken(text: Str) {
  for i, piece in with_locks_joined(text).split(' ').list() key i {
    if i > 0 { " " }
    if piece.contains("–") or piece.contains(no_break_space) {
      <span class="unbroken">{piece.replace(no_break_space, " ")}</span>
    } else {
      {piece}
    }
  }
}
