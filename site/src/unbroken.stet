// Draws a phrase such as "locks 1–2 and 7–9", with each of its runs on one line.
import ../../share/place { Place }
import ../../share/wording { place_name, Phrase }

pub view Unbroken(phrase: Phrase) {
  for i, piece in phrase.pieces key i {
    if piece.is_whole { <span class="unbroken">{piece.text}</span> } else { {piece.text} }
  }
}

pub view FromTo(from: Place, to: Place) {
  "from " <Unbroken phrase={place_name(from)}/> " to " <Unbroken phrase={place_name(to)}/>
}
