import ../rules/events { Event }

test "every script names just the people in its scene, and has no blanks left" {
  event = Event.all[each(0..Event.all.size)]
  scene = Scene { event, lead: :rex, costar: if event.has_costar { :faith } else { none } }
  expect scripts_for(event).size >= event.copies
  for script in scripts_for(event) {
    text = fill_in(script, scene)
    expect text.starts_with("Rex") and not text.contains("$")
    expect text.contains("Faith") == event.has_costar
  }
}

test "each kind of entry is told, and a repeated event is told differently" {
  var bible = Bible()
  bible.record(Scene { event: :disappearance, lead: :faith })
  bible.cut(:odile)
  bible.record(Scene { event: :disappearance, lead: :rex })
  _ = bible.recast(:odile, Fact { who: :odile, state: :dead })
  expect List.filled_by(4, position => narrate(bible, position)) == [
    "Faith goes upstairs to fetch her skis and is not seen again.",
    "Odile is written out and, though dead, is furious.",
    "Rex vanishes into the fog, leaving one glove and a running tab.",
    "Odile returns with an entirely different face. It is never again mentioned that Odile is dead.",
  ]
}

test "a biography outlasts a recasting, and has a co-star's scenes too" {
  var bible = Bible()
  bible.record(Scene { event: :wedding, lead: :rex, costar: :faith })
  bible.record(Scene { event: :amnesia, lead: :rex })
  _ = bible.recast(:faith, Fact { who: :faith, state: :secret })
  expect biography(bible, :faith) == [narrate(bible, 0), narrate(bible, 2)]
}
