import ../rules/continuity { Scene }

test "a biography outlasts a recasting, and has a co-star's scenes too" {
  var bible = Bible()
  bible.record(Scene { event: :wedding, lead: :rex, costar: :faith })
  bible.record(Scene { event: :amnesia, lead: :rex })
  _ = bible.recast(:faith, Fact { who: :faith, state: :secret })
  expect biography(bible, :faith) == [narrate(bible, 0), narrate(bible, 2)]
}
