import ../rules/events { Event }
import ../rules/facts { backstory }

fn why_not(event: Event, lead: Character, costar: Character? = none) -> Text {
  scene = Scene { event, lead, costar }
  objection(scene, scene.conflict(backstory) else panic("the scene is allowed"), backstory)
}

expect why_not(:inheritance, :odile) == "Odile is dead"
expect why_not(:inheritance, :rex) == "Rex is rich already"
expect why_not(:awakening, :rex) == "Rex isn’t in a coma"
expect why_not(:kiss, :chase, costar: :faith) == "Chase holds a grudge"
expect why_not(:kiss, :rex, costar: :raven) == "Raven is in a coma"
expect why_not(:wedding, :faith, costar: :thorne) == "Thorne is married to Vivica already"
expect why_not(:divorce, :rex, costar: :faith) == "Rex isn’t married to anyone"
expect why_not(:divorce, :thorne, costar: :faith) == "Thorne isn’t married to Faith"

expect listed(["Rex"], "or") == "Rex"
expect listed(["Rex", "Faith", "Gale"], "or") == "Rex, Faith or Gale"
