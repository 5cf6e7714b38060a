// One character's part of the bible's history, in words. The page calls it their history.
import ../rules/bible { Bible, Entry, facts_after, is_coherent }
import ../rules/cast { Character }
import ../rules/facts { Fact }
import ./narration { narrate }

spec fn has_part_in(entry: Entry, who: Character) -> Bool {
  match entry.beat {
    :scene(scene) => scene.lead == who
      or scene.costar == who
      or entry.left_behind(:married) == who
      or entry.left_behind(:in_love) == who
    :cut(subject) => subject == who
    :recast(subject, canceled) => subject == who or canceled.who == who or canceled.partner == who
  }
}

// Whatever gives a character a fact, or takes one away, is an entry that they have a part in. So
// it's in their biography, once.
pub proof fn no_change_goes_untold(bible: Bible, position: Int, who: Character, fact: Fact) {
  require 0 <= position < bible.history.size, fact.who == who or fact.partner == who
  require facts_after(bible.history, position).has(fact)
    != facts_after(bible.history, position + 1).has(fact)
  claim has_part_in(bible.history[position], who)

  entry = bible.history[position]
  prove entry.before == facts_after(bible.history, position) and is_coherent(entry.before)
  if entry.beat is :recast(_, canceled) { prove fact == canceled }
  if entry.beat is :scene(scene) and entry.before.has(fact) and scene.parts(fact) {
    entry.finds_the_survivor(scene, fact)
  }
}

// The telling of each of the first `count` entries that this character has a part in.
spec fn lines_about(who: Character, bible: Bible, count: Int) -> [Text] {
  range_list(0, count)
    .filter(position => has_part_in(bible.history[position], who))
    .map(position => narrate(bible, position))
}

// Everything that has happened to a character, whoever played them: as lead, as co-star, or as the
// one whom a death or a recast leaves single.
pub fn biography(bible: Bible, who: Character) -> List<Text> {
  claim result == lines_about(who, bible, bible.history.size)

  var lines = List<Text>()
  for position, entry in bible.history {
    invariant lines == lines_about(who, bible, position)

    is_bereaved = entry.left_behind(:married) == who or entry.left_behind(:in_love) == who
    is_parted = entry.beat is :recast(_, canceled) and canceled.is_about(who)
    if entry.subject() == who or entry.scene()?.costar == who or is_bereaved or is_parted {
      lines.push(narrate(bible, position))
    }
  }

  lines
}
