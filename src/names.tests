// One station or antenna that was entered twice would pass for two. These type names in the many
// ways that a page draws alike, and expect a clash just when the words are the same.
import random { Rng }
import unicode
import ../share/examples { slot_at }
import ../share/slot { Slot }
import ../share/station { Station }
import ./rules { broken_from }
import ./state { State }

const wordings: List<Text> = ["São B", "São C", "Sao B", "SãoB", "São"]
const spaces: List<Text> = [" ", "  ", "\u{a0}", "\u{202f}", "\u{3000}", " \u{200b} "]
const invisibles: List<Text> = ["\u{ad}", "\u{200b}", "\u{200e}", "\u{2060}", "\u{feff}"]

fn one_of(edit rng: Rng, choices: [Text]) -> Text { choices[rng.below(choices.size)] }

fn respelled(edit rng: Rng, wording: Str) -> Text {
  var typed = one_of(edit rng, ["", " "])
  for letter in wording.chars {
    plain = "{letter}"
    if letter == ' ' {
      typed.add(one_of(edit rng, spaces))
    } else {
      typed.add(one_of(edit rng, [copy plain, unicode.upper(plain), unicode.nfd(plain)]))
    }

    if rng.chance(0.2) { typed.add(one_of(edit rng, invisibles)) }
  }

  typed
}

// Returns two names, and whether a person would read them as one.
fn two_names(seed: u32) -> (Text, Text, Bool) {
  var rng = random.new(seed)
  one = one_of(edit rng, wordings)
  other = if rng.chance(0.5) { copy one } else { one_of(edit rng, wordings) }
  (respelled(edit rng, one), respelled(edit rng, other), one == other)
}

test "no change can give a second station a name that reads the same" (seed: u32) {
  (one, other, are_alike) = two_names(seed)
  var before = State {}
  before.stations.put("a", Station { id: "a", name: one })
  before.stations.put("b", Station { id: "b", name: "Troll" })
  id = each("b", "new")
  broken = broken_from("cora", before, db => db.stations.put(id, Station { id, name: other }))
  expect (broken is not none) == are_alike
}

test "no change can book an antenna twice under names that read the same" (seed: u32) {
  (one, other, are_alike) = two_names(seed)
  var before = State {}
  before.slots.put("troll 10", Slot { ..slot_at("troll 10"), antenna: one })
  second = Slot { ..slot_at("troll 15"), antenna: other }
  broken = broken_from("cora", before, db => db.slots.put(second.id, second))
  expect (broken is not none) == are_alike
}
