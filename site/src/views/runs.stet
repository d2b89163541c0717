// Text that may name runs of pieces. A browser would break a line after the dash of "45–46".

pub view Runs(text: Str) {
  for place, word in text.split(' ').list() key place {
    if place > 0 { " " }
    if word.contains("–") { <span class="run">{word}</span> } else { "{word}" }
  }
}
