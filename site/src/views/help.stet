// The rules, and a list of the event cards.
import fields
import extra/data_table
import widgets/dialog
import widgets/tabs
import ../rules/episode { acts, going_out_bonus }
import ../rules/events { Event }
import ../rules/names { most_accents }
import ../rules/seats { longest_name }

table Topic | label: Str {
  rules     | "The rules"
  company   | "The writers"
  events    | "The events"
}

pub view HelpButton(...button) {
  var is_open = false

  <button ... on.click={@is_open = true}>"How to play"</button>
  if @is_open { <Help on.close={@is_open = false}/> }
}

view Help(on.close) {
  var topic = Topic.rules

  <dialog.Dialog class="help" aria-label="How to play" on.close={on.close()}>
    <h2>"Welcome to the writers’ room"</h2>
    <tabs.Tabs
      id="help"
      aria-label="Topics"
      items={Topic.all}
      selected={@topic}
      on.select={@topic = value}
    >
      view label(choice) { {choice.label} }
    </tabs.Tabs>
    <tabs.Panel id="help">
      match @topic {
        :rules => <Rules/>
        :company => <Company/>
        :events => <EventList/>
      }
    </tabs.Panel>
    <footer><button class="primary" on.click={on.close()}>"Got it"</button></footer>
  </dialog.Dialog>
}

view Rules() {
  <dl>
    <dt>"The aim"</dt>
    <dd>
      "Two to four writers, people or computer rivals, write the same soap on one device. "
      "Earn the most ratings (★) over the season."
    </dd>
    <dt>"The season"</dt>
    <dd>
      "Three writers play three episodes, and two or four play four. The first seat opens episode 1, "
      "and so on round the table. Everyone is dealt two characters and seven events."
    </dd>
    <dt>"A turn"</dt>
    <dd>"Draw a card, write one storyline if you like, and discard a card."</dd>
    <dt>"Writing"</dt>
    <dd>
      "Open a storyline with a character and two events, or add one or two events to any storyline "
      "on the table. Adding to a rival’s steals it, with all its ★."
    </dd>
    <dt>"Continuity"</dt>
    <dd>
      "An event uses up the fact that it needs, and can’t give one that’s true already. "
      "A co-star comes from the table, unless the event needs the lead’s own lover or spouse."
    </dd>
    <dt>"Guarding"</dt>
    <dd>
      "Someone who is missing, in prison, in a coma or dead can only be in an event that needs "
      "that fact. End your writing with the lead dead, and the storyline is yours for keeps. "
      "Their card goes to the discards."
    </dd>
    <dt>"Till death"</dt>
    <dd>
      "A death ends the lead’s marriage and romance, and whoever is left behind is free at once. "
      "Undoing the death doesn’t restore the couple, though they may start again. Being missing, "
      "in prison or in a coma ends nothing."
    </dd>
    <dt>"Recasting"</dt>
    <dd>
      "A discarded character holds a grudge. Take any of them as your draw, and they get "
      "a new face and keep their whole history, less one fact of your choice."
    </dd>
    <dt>"Who's who"</dt>
    <dd>
      "During a season, “Who's who” lists everyone’s facts and history, and where their card is, "
      "unless it’s hidden. Look whenever you like. It isn’t a move, and the game goes on behind it."
    </dd>
    <dt>"The credits"</dt>
    <dd>
      "An episode ends when someone goes out by emptying their hand, which earns {going_out_bonus} ★, "
      "or after {acts} turns each. Facts carry over to the next."
    </dd>
    <dt>"The title"</dt>
    <dd>
      "An episode is named after its highest-rated scene whose form of title is new to the season, "
      "the earliest on a tie. If none is new, it’s named after its highest-rated scene."
    </dd>
  </dl>
}

view Company() {
  <dl>
    <dt>"Seats"</dt>
    <dd>
      "A season starts with two to four seats, in turn order, each with its own color. Each holds a "
      "person or a rival, and at least one holds a person. Who sits where doesn’t change the deal."
    </dd>
    <dt>"Rivals"</dt>
    <dd>"Marge guards her storylines, Sal grabs the ratings, and Bev steals whenever she can."</dd>
    <dt>"Names"</dt>
    <dd>
      "A name has 1 to {longest_name} characters, less any spaces round it. Whatever its case, it "
      "can’t be another seat’s or a cast member’s. “You” is only for a lone person. Invisible "
      "characters don’t make a name, or make it different. A name can’t have a control for the "
      "direction of text, or more than {most_accents} accents in a row."
    </dd>
    <dt>"Passing"</dt>
    <dd>
      "With two or more people, the desk says whom to pass the device to. No hand shows, and no move "
      "can be made, until they press their button. Fast-forward stops there too."
    </dd>
    <dt>"Secrets"</dt>
    <dd>
      "Your hand is then hidden again as your turn ends, even if you’re next, but everyone can see "
      "its size. A reload or a new tab hides it until you press again, and your turn resumes from "
      "its last move. A lone person’s hand always shows."
    </dd>
    <dt>"Saving"</dt>
    <dd>
      "The season is saved with its seats, and the next one starts from those. An older save has "
      "You, Marge and Sal. A new season asks before it replaces any save, even one that won’t load."
    </dd>
  </dl>
}

pub data EventRow { title: Text, needs: Text, unless: Text, gives: Text, ratings: Int, copies: Int }

pub EventRow is fields.Fields

fn row_for(card: Event) -> EventRow {
  EventRow {
    title: card.title,
    needs: card.needs?.label else "",
    unless: card.unless?.label else "",
    gives: card.gives?.label else "",
    ratings: card.ratings,
    copies: card.copies,
  }
}

view EventList() {
  live columns = [
    data_table.column("title", "Event", width: 170),
    data_table.column("needs", "Needs", width: 105),
    data_table.column("unless", "Not if", width: 105),
    data_table.column("gives", "Gives", width: 105),
    data_table.column("ratings", "Ratings", width: 100),
    data_table.column("copies", "Cards", width: 90),
  ]
  live table = data_table.table(Event.all.map(row_for), row => row.title, @columns, is_paged: false)

  <data_table.Table table={@table} label="Events" cards={false} style.max-height="50dvh"/>
}
