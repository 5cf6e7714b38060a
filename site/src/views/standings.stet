// The season's ratings so far.
import fields
import extra/data_table
import ../rules/season { Season }
import ../rules/seats { Writer }
import ../state/game

pub data Standing {
  seat: Int,
  writer: Text,
  first: Int?,
  second: Int?,
  third: Int?,
  fourth: Int?,
  total: Int,
}

pub Standing is fields.Fields

const episode_headings: List<(Text, Text)> = [
  ("first", "Ep 1"), ("second", "Ep 2"), ("third", "Ep 3"), ("fourth", "Ep 4"),
]

fn headings_for(season: Season) -> List<(Text, Text)> {
  var headings: List<(Text, Text)> = [("writer", "Writer")]
  headings.extend(episode_headings[..season.episode_count()])
  headings.push(("total", "Total"))
  headings
}

fn standing_of(season: Season, writer: Writer) -> Standing {
  ratings = season.episodes().map(aired => aired.ratings(writer))
  Standing {
    seat: writer,
    writer: season.seats.name_of(writer),
    first: ratings.get(0),
    second: ratings.get(1),
    third: ratings.get(2),
    fourth: ratings.get(3),
    total: season.total(writer),
  }
}

pub view Standings() {
  live rows = game.seats.writers()
    .map(writer => standing_of(game.playback.season, writer))
    .sorted_by(row => -row.total)
  live columns = headings_for(game.playback.season)
    .map(((field, label)) => data_table.column(field, label, sortable: false))
  live table = data_table.table(@rows, row => row.writer, @columns)

  <data_table.Table table={@table} label="Season ratings" cards={false}>
    view cell(row, field) {
      if field == "writer" {
        <span class="writer" data-writer={row.seat}>{row.writer}</span>
      } else {
        {@table.cell_text(row, field)}
      }
    }
  </data_table.Table>
}
