// One round of the game. In each turn a writer draws, may air a pitch, and discards.
import json { Json }
import ./bible { Bible, after_cut, is_recasting }
import ./board { Board, Pitch }
import ./cards { Card, Deal, copies_in, copies_in_hands, copies_in_the_box }
import ./cast { Character }
import ./continuity { Conflict, after_scenes, others_are_left_alone }
import ./events { Event }
import ./facts { Fact, is_on_record }
import ./seats { Writer, WriterCount, fewest_seats, first_writers, most_seats }

// Each writer has one turn in an act.
pub const acts = 6
pub const going_out_bonus = 5

pub type Step = drawing | writing | discarding | over

pub type Move =
  | draw
  | take_event
  | recast(who: Character, canceled: Fact)
  | air(Pitch)
  | discard(Card)

pub Move is Json

pub type BadMove = out_of_step | no_such_card | no_such_fact

pub type Episode {
  pub readonly number: Size,
  pub readonly board: Board,
  pub readonly deck: List<Card>,
  pub readonly discarded_events: List<Event> = [],
  pub readonly discarded_characters: List<Character>,
  pub readonly turns_taken: Int = 0,
  pub readonly step: Step = :drawing,
  hands: List<List<Card>>,
}
  claim @number >= 1
    and fewest_seats <= @hands.size <= most_seats
    and 0 <= @turns_taken < acts * @hands.size

pub fn Episode.new(number: Size, take bible: Bible, take deal: Deal) -> Episode {
  require number >= 1, fewest_seats <= deal.hands.size <= most_seats
  claim result.follows(bible) and result.writer_count() == deal.hands.size
  claim every card: Card { result.copies_of(card) == deal.copies_of(card) }

  bible.cut(deal.outcast)
  Episode {
    number,
    board: Board(bible, deal.first_lead),
    deck: deal.deck,
    discarded_characters: [deal.outcast],
    hands: deal.hands,
  }
}

// Whether this is a fresh episode that starts from all of that history, and from just those facts
// and the outcast's grudge.
pub spec fn Episode.follows(self, bible: Bible) -> Bool {
  @step == :drawing
    and @turns_taken == 0
    and @board.played.is_empty()
    and @board.bible.continues(bible)
    and @discarded_characters is [outcast]
    and @board.bible.facts == after_cut(bible.facts, outcast)
}

pub fn Episode.writer_count(self) -> WriterCount { @hands.size }

// Whose turn it is. Each episode is opened by the next writer round the table.
pub fn Episode.writer(self) -> Writer { (@number - 1 + @turns_taken) % @hands.size }

pub fn Episode.act(self) -> Int { @turns_taken / @hands.size + 1 }

pub fn Episode.is_last_turn(self) -> Bool { @turns_taken == acts * @hands.size - 1 }

pub fn Episode.hand(self, writer: Writer) -> [Card] { @hands[writer] }

// The characters that a hand could pitch for, given the right events.
pub fn Episode.leads_for(self, hand: [Card]) -> List<Character> {
  @board.on_set() + hand.filter_map(card => card.as_character())
}

pub fn Episode.went_out(self) -> Writer? {
  first_writers(@writer_count()).first_where(writer => @hand(writer).is_empty())
}

pub fn Episode.ratings(self, writer: Writer) -> Int {
  @board.ratings(writer) + (if @went_out() == writer { going_out_bonus } else { 0 })
}

table is_due(step: Step, move: Move) -> Bool {
  :drawing                | :draw or :take_event or :recast(_, _) => true
  :writing                | :air(_)                               => true
  :writing or :discarding | :discard(_)                           => true
  _                       | _                                     => false
}

// The moves that the rules allow, as a player is told them.
pub spec fn Episode.permits(self, move: Move) -> Bool {
  hand = @hand(@writer())
  match move {
    :draw => @step == :drawing and @deck.size > 0
    :take_event => @step == :drawing and @discarded_events.size > 0
    :recast(who, canceled) => @step == :drawing
      and @discarded_characters.has(who)
      and @board.bible.facts.has(canceled)
      and canceled.is_about(who)
    :air(pitch) => @step == :writing and @can_pay_for(pitch) and @board.accepts(pitch)
    :discard(card) => (@step == :writing or @step == :discarding) and hand.has(card)
  }
}

pub spec fn Episode.can_pay_for(self, pitch: Pitch) -> Bool {
  every card: Card { @cost_of(pitch, card) <= copies_in(@hand(@writer()), card) }
}

// How many of this card a pitch takes. It takes each event, and the lead unless they're on set.
pub spec fn Episode.cost_of(self, pitch: Pitch, card: Card) -> Int {
  match card {
    :event(event) => pitch.scenes.count(scene => scene.event == event)
    :character(who) => if who == pitch.lead and not @board.is_on_set(who) { 1 } else { 0 }
  }
}

// How many of this card there are, wherever they may be.
pub spec fn Episode.copies_of(self, card: Card) -> Int {
  face_up = match card {
    :character(who) => @discarded_characters.count(other => other == who)
      + (if @board.is_on_set(who) { 1 } else { 0 })
    :event(event) => @discarded_events.count(other => other == event)
      + @board.scenes().count(scene => scene.event == event)
  }

  face_up + copies_in(@deck, card) + copies_in_hands(@hands, card)
}

// Every card in the box is in play, and no others are.
pub spec fn Episode.has_every_card(self) -> Bool {
  every card: Card { @copies_of(card) == copies_in_the_box(card) }
}

// Until the episode is over, everyone has a card to discard, and the deck has one for each draw
// that's still to come.
pub spec fn Episode.can_go_on(self) -> Bool {
  draws_left = acts * @hands.size - @turns_taken - (if @step == :drawing { 0 } else { 1 })
  @step == :over or (@deck.size >= draws_left and every hand in @hands { hand.size > 0 })
}

pub spec fn Episode.discards_hold_grudges(self) -> Bool {
  every who in @discarded_characters { @board.bible.facts.has(Fact { who, state: :grudge }) }
}

// What's true after any move but a recast. A lead who's left dead is cut, as a discard is.
spec fn after_move(facts: [Fact], move: Move) -> [Fact] {
  match move {
    :air(pitch) => {
      aired = after_scenes(facts, pitch.scenes)
      if is_on_record(aired, pitch.lead, :dead) { after_cut(aired, pitch.lead) } else { aired }
    }
    :discard(:character(who)) => after_cut(facts, who)
    else => facts
  }
}

spec fn discards_after(events: [Event], move: Move) -> [Event] {
  match move {
    :take_event => events[..events.size - 1]
    :discard(:event(event)) => events + [event]
    else => events
  }
}

spec fn step_after(move: Move) -> Step {
  match move {
    :draw | :take_event | :recast(_, _) => :writing
    :air(_) => :discarding
    :discard(_) => :drawing
  }
}

// Makes a move for the writer whose turn it is. Fails with a BadMove, a BadPitch or a Conflict.
pub fn Episode.play(edit self, move: Move) {
  claim succeeds == (old self).permits(move)
  claim if fails { identical(self, old self) }

  // If only continuity is in a pitch's way, the refusal is a conflict, and that conflict is true.
  claim if move is :air(pitch) and old @step == :writing and (old self).can_pay_for(pitch) {
    if (old @board).breaks_continuity(pitch) { fails Conflict(_) }
  }

  claim if fails Conflict(conflict) {
    move is :air(pitch) and (old @board).is_stopped_by(pitch, conflict)
  }

  // A move changes only the facts on its cards, and never rewrites the history.
  claim if succeeds and move is not :recast(_, _) {
    @board.bible.facts == after_move(old @board.bible.facts, move)
  }

  claim @board.bible.continues(old @board.bible) and @board.first_entry == old @board.first_entry

  // A storyline goes to the writer whose turn it is, and only by their writing on it.
  claim if succeeds and move is :air(pitch) {
    (old @board).is_taken_in(@board, old @writer(), pitch.lead)
  } else {
    @board.storylines == old @board.storylines
  }

  // No card is lost or copied.
  claim every card: Card { @copies_of(card) == (old self).copies_of(card) }

  // A turn is a draw, at most one pitch, and a discard, after which it's the next writer's turn.
  // The episode ends when that writer's hand is empty, or with the last turn's discard.
  spec seat = old @writer()
  claim if succeeds {
    is_last_move =
      @hands[seat].is_empty() or (move is :discard(_) and old @turns_taken == 6 * @hands.size - 1)
    @step == if is_last_move { Step.over } else { step_after(move) }
  }

  claim @number == old @number and @hands.size == old @hands.size
  claim @turns_taken == old @turns_taken + (if succeeds and @step == :drawing { 1 } else { 0 })
  claim if succeeds and @step == :drawing { @writer() == (seat + 1) % @hands.size }
  claim every other, hand in old @hands { other == seat or @hands[other] == hand }

  // Only the top card of a pile can be taken, and a discarded event goes on top.
  claim if succeeds and move is :draw {
    @deck == (old @deck)[..old @deck.size - 1]
  } else {
    @deck == old @deck
  }

  claim if succeeds {
    @discarded_events == discards_after(old @discarded_events, move)
  }

  claim if succeeds and move is :recast(who, _) { @hands[seat].has(:character(who)) }
  claim if succeeds and move is :discard(:character(who)) { @discarded_characters.has(who) }

  // These are what a season needs, so that nobody is ever left without a move.
  claim if (old self).can_go_on() { @can_go_on() }
  claim if (old self).has_every_card() and (old self).discards_hold_grudges() {
    @discards_hold_grudges()
  }

  // A recast cancels one fact, and it's the only way for a character to leave the discards.
  claim if succeeds and move is :recast(who, canceled) {
    is_recasting(old @board.bible, @board.bible, who, canceled)
  }

  claim if move is not :recast(_, _) {
    every who in old @discarded_characters { @discarded_characters.has(who) }
  }

  // The events on the table are the ones that were aired, in that order.
  claim if succeeds and move is :air(pitch) {
    @board.scenes() == old @board.scenes() + pitch.scenes
  } else {
    @board.played == old @board.played
  }

  if not is_due(@step, move) { fail BadMove.out_of_step }
  match move {
    :draw => {
      card = @deck.pop() else fail BadMove.no_such_card
      @pick_up(card)
    }
    :take_event => {
      event = @discarded_events.pop() else fail BadMove.no_such_card
      @pick_up(:event(event))
    }
    :recast(who, canceled) => @recast(who, canceled)
    :air(pitch) => @air(pitch)
    :discard(card) => @discard(card)
  }
}

// Whoever's turn it is can always draw or discard, and in place of a draw can recast anyone who's
// in the discards.
pub proof fn Episode.has_a_move(self) {
  require @can_go_on(), @discards_hold_grudges()
  claim if @step == :drawing { @permits(:draw) }
  claim if @step == :writing or @step == :discarding { @permits(:discard(@hand(@writer())[0])) }
  claim if @step == :drawing {
    every who in @discarded_characters { @permits(:recast(who, Fact { who, state: :grudge })) }
  }
}

fn Episode.pick_up(edit self, card: Card) {
  claim every other: Card {
    copies_in_hands(@hands, other) == copies_in_hands(old @hands, other) + copies_in([card], other)
  }

  seat = @writer()
  @hands[seat].push(card)
  @hands[seat].sort_by(held => held.rank())
  @step = :writing
}

fn Episode.recast(edit self, who: Character, canceled: Fact) {
  claim every card: Card { @copies_of(card) == (old self).copies_of(card) }
  claim if (old self).has_every_card() and (old self).discards_hold_grudges() {
    @discards_hold_grudges()
  }

  // There's only one of this card, so nobody who's left in the discards loses a grudge.
  prove if @has_every_card() { @copies_of(:character(who)) == 1 }

  position = @discarded_characters.find(who) else fail BadMove.no_such_card
  if not @board.recast(who, canceled) { fail BadMove.no_such_fact }
  _ = @discarded_characters.remove(position)
  @pick_up(:character(who))
}

// The cards that a pitch takes from its writer's hand.
pub fn Episode.cards_for(self, pitch: Pitch) -> List<Card> {
  claim every card: Card { copies_in(result, card) == @cost_of(pitch, card) }

  var needed = pitch.scenes.map(scene => Card.event(scene.event))
  if @board.open_storyline(pitch.lead) is none { needed.push(:character(pitch.lead)) }
  needed
}

fn Episode.air(edit self, pitch: Pitch) {
  claim every card: Card { @copies_of(card) == (old self).copies_of(card) }
  claim if (old self).has_every_card() and (old self).discards_hold_grudges() {
    @discards_hold_grudges()
  }

  writer = @writer()
  kept = without(@hand(writer), @cards_for(pitch))

  // The lead's one card is in hand or on the table, so the scenes touch nobody in the discards.
  prove if @has_every_card() { not @discarded_characters.has(pitch.lead) } by {
    prove @copies_of(:character(pitch.lead)) == 1
  }

  prove every who in @discarded_characters {
    if who != pitch.lead and @discards_hold_grudges() {
      after_scenes(@board.bible.facts, pitch.scenes).has(Fact { who, state: :grudge })
    }
  } by {
    others_are_left_alone(@board.bible.facts, pitch.scenes, Fact { who, state: :grudge })
  }

  @board = @board.with_pitch(writer, pitch)
  @step = if kept.is_empty() { :over } else { :discarding }
  @hands[writer] = kept
  if @board.open_storyline(pitch.lead) is none { @write_out(pitch.lead) }
}

fn Episode.discard(edit self, card: Card) {
  claim every other: Card { @copies_of(other) == (old self).copies_of(other) }

  writer = @writer()
  @hands[writer] = without(@hand(writer), [card])
  match card {
    :character(who) => @write_out(who)
    :event(event) => @discarded_events.push(event)
  }

  if @hand(writer).is_empty() or @is_last_turn() {
    @step = :over
  } else {
    @turns_taken += 1
    @step = :drawing
  }
}

fn Episode.write_out(edit self, who: Character) {
  @board.cut(who)
  @discarded_characters.push(who)
}

fn without(hand: [Card], spent: [Card]) -> List<Card> {
  claim succeeds == every card: Card { copies_in(spent, card) <= copies_in(hand, card) }
  claim if succeeds {
    every card: Card {
      copies_in(result, card) == copies_in(hand, card) - copies_in(spent, card)
    }
  }

  var kept: List<Card> = hand
  for count, card in spent {
    invariant every other: Card {
      copies_in(kept, other) == copies_in(hand, other) - copies_in(spent[..count], other)
    }

    position = kept.find(card) else fail BadMove.no_such_card
    _ = kept.remove(position)
  }

  kept
}
