// Announces who has won the season.
import ../rules/names { reads_as_you }
import ./phrases { listed }

pub fn verdict(winners: [Text]) -> Text {
  verb = match winners {
    [name] if reads_as_you(name) => "win"
    [_] => "wins"
    else => "share"
  }

  "{listed(winners, "and")} {verb} the Golden Soap Dish!"
}

expect verdict(["You"]) == "You win the Golden Soap Dish!"
expect verdict(["Sal"]) == "Sal wins the Golden Soap Dish!"
expect verdict(["You", "Marge"]) == "You and Marge share the Golden Soap Dish!"
