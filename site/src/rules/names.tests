import ./seats { Seats, people }

fn characters_with(property: Str) -> List<Text> {
  ranges = unicode.property_ranges(property) else panic("no such property")
  var found = List<Text>()
  for range in ranges.chunks(2) {
    for code in range[0]..=range[1] { found.push("{Char(code)}") }
  }

  found
}

const direction_controls = characters_with("Bidi_Control")

const ignorables =
  characters_with("Default_Ignorable_Code_Point").filter(one => not direction_controls.has(one))

expect (direction_controls.size, ignorables.size) == (12, 4162)

fn can_sit_by_ann(name: Str) -> Bool {
  _ = Seats(people(["Ann", unicode.trim(name)])) catch _ { return false }
  true
}

// Each pick is a place in the name, and which of these to put there.
fn sprinkled(name: Str, extras: [Text], picks: [(u8, u16)]) -> Text {
  var parts = name.chars.map(c => "{c}").list()
  for (place, extra) in picks {
    parts.insert(Int(place) % (parts.size + 1), extras[Int(extra) % extras.size])
  }

  parts.join("")
}

test "no ignorable character makes a name, or makes one different" {
  for extra in ignorables {
    expect not can_sit_by_ann(extra) and not can_sit_by_ann("A{extra}nn")
    expect can_sit_by_ann("B{extra}ob")
  }
}

test "a name that's blank or taken stays so, whatever is hidden in it" (picks: List<(u8, u16)>) {
  for name in ["", "   ", "aNN", " Ann ", "Rex", "Rex Derrick", "you"] {
    expect not can_sit_by_ann(sprinkled(name, ignorables, picks.first_items(5)))
  }
}

test "no name has a control for the direction of text, wherever it is" {
  for control in direction_controls {
    for name in ["{control}Bob", "B{control}ob", "Bob{control}", "שרה{control}"] {
      expect not can_sit_by_ann(name)
    }
  }
}

const accents: List<Text> = ["\u{301}", "\u{308}", "\u{323}", "\u{336}", "\u{e49}", "\u{20dd}"]

test "a letter takes four accents at most, however they're typed" (
  picks: List<(u8, u16)>,
  hidden: List<(u8, u16)>,
) {
  count = picks.size % 9
  pile =
    sprinkled(sprinkled("", accents, picks.first_items(count)), ignorables, hidden.first_items(2))
  for name in ["Z{pile}", "Jo{pile}e", "A{pile}E{pile}"] {
    expect can_sit_by_ann(name) == (count <= 4)
    expect can_sit_by_ann(unicode.nfc(name)) == (count <= 4)
  }
}

test "look-alikes, and scripts with many signs to a letter, are allowed" {
  expect Seats(people(["IŞIK", "Işık", "Ｒｅｘ", "လျှော့"])) succeeds
}
