import extra/data_table { Query }

fn excerpt(notes: Str, typed: Str) -> Text? {
  SearchableNotes(notes).excerpt(Query { search: typed }.search_words())
}

expect excerpt("", "a") is none and excerpt("Burn", "") is none and excerpt("a\nb", "ab") is none
expect excerpt("Event\r\n\r\nBurn at Tromsø\r\nBurn again", "again TROMSO") == "Burn at Tromsø"

test "a line is cut only if it has over 100 characters, however many bytes those take" {
  expect excerpt("🛰".repeat(99) + "x", "x") == "🛰".repeat(99) + "x"
  expect excerpt("🛰".repeat(100) + "x", "x") == "…" + "🛰".repeat(98) + "x"
  expect excerpt("x" + "🛰".repeat(100), "x") == "x" + "🛰".repeat(98) + "…"
}

test "a long line is cut around its first match, whichever word was typed first" {
  line = "É".repeat(200) + "4471" + "ß".repeat(200) + "burn 4471"
  shown = "…" + "É".repeat(47) + "4471" + "ß".repeat(47) + "…"
  expect excerpt(line, each("burn 4471", "4471 burn", "4 4471")) == shown
}

test "a match that's too long to show is shown from its start" {
  word = "a" + "b".repeat(150)
  expect excerpt("wait {word}", word) == "…a" + "b".repeat(97) + "…"
}

// Each piece is written one way in the notes, and typed another.
table Piece | written: Str  | typed: Str {
  event     | "CDM‑4471"    | "cdm-4471"
  street    | "Straße"      | "STRASSE"
  accent    | "Cafe\u{301}" | "café"
  symbol    | "🛰"           | "🛰"
  padding   | " wait wait wait wait wait wait wait wait wait wait, " | "absent"
  line_end  | "\n"          | " "
}

test "an excerpt is part of the first line with a word, and has that line's first match" (
  pieces: List<Piece>,
  wanted: List<Piece>,
) {
  notes = pieces.map(it => Text(it.written)).join("")
  shown = excerpt(notes, wanted.map(it => Text(it.typed)).join(" "))
  first = pieces.first_where(it => it is not :padding | :line_end and wanted.has(it)) else {
    expect shown is none
    return
  }

  line = notes.lines().first_where(it => it.contains(first.written)) else panic("it's in the notes")
  text = shown else panic("a word is in the notes")
  expect text.contains(first.written) and line.contains(text.replace("…", ""))
  expect text.char_count() == min(line.char_count(), 100)
}
