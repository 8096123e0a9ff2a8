// A line may end after a space or a dash. These keep "locks 1–2" on one line.

const no_break_space = "\u{a0}"

fn with_locks_joined(text: Str) -> Text {
  text.replace("ock ", "ock{no_break_space}").replace("ocks ", "ocks{no_break_space}")
}

pub view Unbroken(text: Str) {
  for i, piece in with_locks_joined(text).split(' ').list() key i {
    if i > 0 { " " }
    if piece.contains("–") or piece.contains(no_break_space) {
      <span class="unbroken">{piece.replace(no_break_space, " ")}</span>
    } else {
      {piece}
    }
  }
}

// For where there can be no markup, as in a question. The word joiner isn't drawn.
pub fn unbroken(text: Str) -> Text { with_locks_joined(text).replace("–", "–\u{2060}") }

expect unbroken("Lock 3 or locks 1–2") == "Lock\u{a0}3 or locks\u{a0}1–\u{2060}2"
