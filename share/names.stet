// Comparing the names that people type for stations and antennas.
import unicode

// Case, the amount or kind of space, and invisible characters make no difference.
pub fn read_the_same(one: Str, other: Str) -> Bool {
  one == other or as_read(one) == as_read(other)
}

fn as_read(name: Str) -> Text {
  visible = unicode.split_where(name, unicode.is_default_ignorable).join("")
  unicode.name_key(unicode.words(visible).join(" "))
}
