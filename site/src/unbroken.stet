// A line may end after a dash, which would part a run's numbers. These keep "1–2" together.

pub view Unbroken(text: Str) {
  for i, word in text.split(' ').list() key i {
    if i > 0 { " " }
    if word.contains("–") { <span class="unbroken">{word}</span> } else { {word} }
  }
}

// For where there can be no markup, as in a question. This adds a word joiner, which isn't drawn.
pub fn unbroken(text: Str) -> Text { text.replace("–", "–\u{2060}") }
