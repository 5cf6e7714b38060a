import test_tabs { BrowserTab, css, open_tab }
import ../helpers { click_each, open_season, saved_text }
import ../rules/seats { people }

with test_tabs

// Each seat as the dialog has it: a person's name, or a rival's in lower case.
pub fn seats_shown(tab: BrowserTab) -> List<Text> {
  List.filled_by(tab.count(css(".seating li")), position => {
    sitter = tab.value("Seat {position + 1}")
    if sitter == "person" { tab.value("Name in seat {position + 1}") } else { sitter }
  })
}

pub fn fill_in(tab: BrowserTab, seats: [Seat]) {
  while tab.count(css(".seating li")) > seats.size { tab.click("Remove seat 1") }
  while tab.count(css(".seating li")) < seats.size { tab.click("Add a seat") }
  for position, seat in seats {
    tab.type("Seat {position + 1}", if seat is :person(_) { "Person" } else { seat.called() })
    if seat is :person(name) { tab.type("Name in seat {position + 1}", name) }
  }
}

test "the seats begin as You, Marge and Sal, and one more click starts that game" {
  tab = open_tab("/")
  tab.double_click("Start the season")
  expect seats_shown(tab) == ["You", "marge", "sal"] and saved_text(tab) is none
  tab.click("Start writing")
  expect tab.texts(css(".scoreboard strong")) == ["You", "Marge", "Sal"]
  expect tab.is_visible("Episode 1 of 3 · Act 1 of 6") and tab.is_visible("Draw from the deck")
}

test "seats can be added up to four, and removed down to two" {
  tab = open_tab("/")
  click_each(tab, ["Start the season", "Add a seat"])
  expect seats_shown(tab) == ["You", "marge", "sal", "bev"] and tab.is_disabled("Add a seat")
  click_each(tab, ["Remove seat 2", "Remove seat 2"])
  expect seats_shown(tab) == ["You", "bev"] and tab.is_disabled("Remove seat 1")
  tab.click("Start writing")
  expect tab.texts(css(".scoreboard strong")) == ["You", "Bev"]
}

test "a seat that's added holds a person if each rival's name is taken" {
  tab = open_tab("/")
  tab.click("Start the season")
  tab.type("Name in seat 1", "b\u{200b}EV")
  click_each(tab, ["Add a seat", "Start writing"])
  expect seats_shown(tab) == ["b\u{200b}EV", "marge", "sal", ""]
  expect tab.texts(css(".seating [role=alert]")) == ["The person in seat 4 needs a name."]
}

const refusals: List<(List<Seat>, Text)> = [
  (people(["Ann", " ann "]), "Two seats are called “Ann”. Each needs a name of its own."),
  (people(["Ann", "   "]), "The person in seat 2 needs a name."),
  (
    people(["Ann", "Bartholomew X"]),
    "“Bartholomew X” is too long. A name has at most 12 characters.",
  ),
  (people(["Ann", "rex"]), "“rex” is a cast member’s name. Pick another."),
  ([:person("Sal"), :rival(:sal)], "Two seats are called “Sal”. Each needs a name of its own."),
  (people(["You", "Ann"]), "“You” is only for a lone person. Give everyone a name."),
  ([:rival(:marge), :rival(:sal)], "At least one seat has to hold a person."),
  (people(["\u{200b}", "Bob"]), "The person in seat 1 needs a name."),
  (people(["\u{3164}", "Bob"]), "The person in seat 1 needs a name."),
  (people(["Bob", "\u{200b} \u{200b}"]), "The person in seat 2 needs a name."),
  (people(["Ann", "Ann\u{200b}"]), "Two seats are called “Ann”. Each needs a name of its own."),
  (people(["R\u{200b}ex", "Bob"]), "“R\u{200b}ex” is a cast member’s name. Pick another."),
  (people(["You\u{200b}", "Bob"]), "“You” is only for a lone person. Give everyone a name."),
  (
    people(["\u{202e}Ann", "Bob"]),
    "The name in seat 1 has a hidden control for the direction of text. Type it afresh.",
  ),
  (
    people(["Bob", "Z" + "\u{301}".repeat(5)]),
    "The name in seat 2 has more than 4 accents in a row.",
  ),

  // Where there are several reasons, the first seat's is given, and one that can be read.
  (people(["\u{202e}", "Bob"]), "The person in seat 1 needs a name."),
  (
    people(["Bartholomew X\u{202e}", "Bob"]),
    "The name in seat 1 has a hidden control for the direction of text. Type it afresh.",
  ),
  (
    people(["Bartholomew X" + "\u{301}".repeat(5), "Bob"]),
    "The name in seat 1 has more than 4 accents in a row.",
  ),
  (people(["Rex", "\u{200b}"]), "“Rex” is a cast member’s name. Pick another."),
  (people(["R\u{200b}ex", ""]), "“R\u{200b}ex” is a cast member’s name. Pick another."),

  // A space that only an invisible character keeps from being trimmed counts for nothing either.
  (
    people(["Bob \u{200b}", "Bob"]),
    "Two seats are called “Bob \u{200b}”. Each needs a name of its own.",
  ),
  (people(["Rex \u{200b}", "Bob"]), "“Rex \u{200b}” is a cast member’s name. Pick another."),
]

test "bad seats are refused with their reason, and leave the save alone" {
  (seats, reason) = each(refusals)
  tab = open_season()
  saved = saved_text(tab)
  tab.click("New season")
  fill_in(tab, seats)
  tab.click("Start writing")
  expect tab.texts(css(".seating [role=alert]")) == [reason]
    and not tab.is_visible("Start a new one")
  expect saved_text(tab) == saved

  fill_in(tab, people(["Di", "Ed"]))
  expect tab.count(css(".seating [role=alert]")) == 0
}

test "names are trimmed, shown as typed, and saved with the season" {
  (seats, names): (List<Seat>, List<Text>) = each(
    ([:person("Sal"), :rival(:marge)], ["Sal", "Marge"]),
    (people([" Zoë ", "<b>Jo</b>"]), ["Zoë", "<b>Jo</b>"]),
  )
  tab = open_season()
  tab.click("New season")
  fill_in(tab, seats)
  click_each(tab, ["Start writing", "Start a new one"])
  tab.reload()
  expect tab.texts(css(".scoreboard strong")) == names
  expect tab.is_visible(if names[0] == "Sal" { "Draw from the deck" } else { "I'm Zoë" })
}

const family = "👩\u{200d}👩\u{200d}👧"

test "a name in any script starts a season, and is shown as typed" {
  name: Text =
    each("Nguyễn", "प्रिया", "שרה", "❤\u{fe0f}", family, "Z" + "\u{301}".repeat(4), "Ｒｅｘ")
  tab = open_tab("/")
  tab.click("Start the season")
  fill_in(tab, people([name, "Bob"]))
  tab.click("Start writing")
  expect tab.texts(css(".scoreboard strong")) == [name, "Bob"]
  expect tab.texts(css(".prompt")) == ["Pass to {name}"]
}
