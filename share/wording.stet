// Locks and places, as a sentence names them.
import ./flight { Lock, Run }
import ./place { Place }

// A line mustn't end inside a piece that's whole, such as "locks 1–2".
pub data Piece { text: Text, is_whole: Bool = false }

// In a string, this is its plain words. To keep its whole pieces on one line, draw it with the
// page's `Unbroken`, or where there can be no markup, use `unbroken`.
pub data Phrase { pieces: List<Piece> }

pub Phrase is Shown {
  fn text(self) -> Text { @pieces.map(piece => copy piece.text).join("") }
}

// A line may end after a space or a dash. It can't at a no-break space, or at a word joiner, which
// isn't drawn.
pub fn Phrase.unbroken(self) -> Text {
  @pieces
    .map(piece => if piece.is_whole {
      piece.text.replace(" ", "\u{a0}").replace("–", "–\u{2060}")
    } else {
      copy piece.text
    })
    .join("")
}

// Gives "locks 3–5", "the lead" and so on. Only a trainee's place needs the mentor's name.
pub fn place_name(place: Place, mentor: Str? = none) -> Phrase {
  words: Text = match place {
    :keeper(run) => return run_name(run)
    :lead => "the lead"
    :trainee(_) => "training with {mentor else "a mentor"}"
    :waiting => "the waiting list"
  }

  Phrase { pieces: [Piece { text: words }] }
}

pub fn run_name(run: Run) -> Phrase { locks_name(run.locks()) }

// Gives "Lock 7" or "Locks 3–5".
pub fn run_label(run: Run) -> Text { "{locks_name(run.locks(), is_capitalised: true)}" }

// Gives "lock 7" or "locks 1–2, 4 and 7–9". There's at least one, and they go from the bottom up.
pub fn locks_name(some_locks: [Lock], is_capitalised: Bool = false) -> Phrase {
  var name = lock_numbers(some_locks)
  name.pieces[0].text = "{lock_noun(some_locks, is_capitalised)} {name.pieces[0].text}"
  name
}

pub fn lock_noun(some_locks: [Lock], is_capitalised: Bool = false) -> Text {
  "{if is_capitalised { "Lock" } else { "lock" }}{if some_locks.size == 1 { "" } else { "s" }}"
}

pub fn lock_numbers(some_locks: [Lock]) -> Phrase {
  var stretches = List<(Int, Int)>()
  for lock in some_locks {
    if stretches.last()?.1 == lock - 1 {
      stretches[stretches.size - 1].1 = lock
    } else {
      stretches.push((lock, lock))
    }
  }

  var pieces = List<Piece>()
  for i, (first, last) in stretches {
    if i > 0 {
      pieces.push(Piece { text: if i == stretches.size - 1 { " and " } else { ", " } })
    }

    pieces.push(Piece {
      text: if first == last { "{first}" } else { "{first}–{last}" },
      is_whole: true,
    })
  }

  Phrase { pieces }
}
