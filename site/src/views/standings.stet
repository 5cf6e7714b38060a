// The season's ratings so far.
import fields
import extra/data_table
import ../rules/season { Season }
import ../rules/seats { Writer }
import ../state/game

pub data Standing { writer: Text, first: Int?, second: Int?, third: Int?, total: Int }

pub Standing is fields.Fields

const headings: List<(Text, Text)> = [
  ("writer", "Writer"), ("first", "Ep 1"), ("second", "Ep 2"), ("third", "Ep 3"),
  ("total", "Total"),
]

fn standing_of(season: Season, writer: Writer) -> Standing {
  ratings = season.episodes().map(aired => aired.ratings(writer))
  Standing {
    writer: season.seats.name_of(writer),
    first: ratings.get(0),
    second: ratings.get(1),
    third: ratings.get(2),
    total: season.total(writer),
  }
}

pub view Standings() {
  live rows = game.seats.writers()
    .map(writer => standing_of(game.playback.season, writer))
    .sorted_by(row => -row.total)
  live columns = headings.map(((field, label)) => data_table.column(field, label, sortable: false))
  live table = data_table.table(@rows, row => row.writer, @columns)

  <data_table.Table table={@table} label="Season ratings" cards={false}/>
}
