// Looking for a search's words in a command's maneuver notes. The words are folded already.
import text_search { Span }

const longest_excerpt = 100

// The notes are folded once, and not at each keystroke.
pub type SearchableNotes { text: Text, folded: Text }

pub fn SearchableNotes.new(text: Str) -> SearchableNotes {
  SearchableNotes { text, folded: text_search.fold(text) }
}

pub fn SearchableNotes.words_found(self, words: [Text]) -> List<Text> {
  words.filter(word => @folded.contains(word))
}

// The first line that has any of the words, or the part of a long one around its first match.
pub fn SearchableNotes.excerpt(self, words: [Text]) -> Text? {
  found = @words_found(words)
  for line in @text.lines() {
    matches = found.flat_map(word => text_search.find_all(line, word))

    // Of two that start together, the longer has both words in it.
    if matches.min_by(it => (it.start, -it.end)) is some(first) { return around(line, first) }
  }

  none
}

fn around(line: Str, span: Span) -> Text {
  claim result.char_count() <= 100

  chars = line.char_list()
  if chars.size <= longest_excerpt { return line }

  // However long the match is, a "…" before it mustn't replace its first character.
  lead = max(1, (longest_excerpt - line[span.start..span.end].char_count()) / 2)
  start = (line[..span.start].char_count() - lead).clamp(0, chars.size - longest_excerpt)
  end = start + longest_excerpt
  var shown: List<Char> = copy chars[start..end]
  if start > 0 { shown[0] = '…' }
  if end < chars.size { shown[longest_excerpt - 1] = '…' }
  Text.from_chars(shown)
}
