// Asks who's writing a new season.
import icons { Icon }
import unicode
import widgets/dialog
import ../rules/names { is_same_name, most_accents }
import ../rules/seats { BadSeats, Rival, Seat, Seats, fewest_seats, longest_name, most_seats }

// A seat as it's being filled in. It holds a person if it has no rival.
data Chair { key id: Int, rival: Rival? = none, name: Text = "" }

fn chair_for(id: Int, seat: Seat) -> Chair {
  match seat {
    :person(name) => Chair { id, name }
    :rival(rival) => Chair { id, rival }
  }
}

fn Chair.seat(self) -> Seat {
  if @rival is some(rival) { :rival(rival) } else { :person(unicode.trim(@name)) }
}

fn problem_with(chairs: [Chair]) -> Text? {
  _ = Seats(chairs.map(chair => chair.seat())) catch problem { return explained(problem) }
  none
}

fn explained(problem: BadSeats) -> Text {
  match problem {
    :wrong_count => "A season needs {fewest_seats} to {most_seats} seats."
    :nobody_human => "At least one seat has to hold a person."
    :blank_name(seat) => "The person in seat {seat + 1} needs a name."
    :untrimmed_name(seat) => "The name in seat {seat + 1} starts or ends with a space."
    :direction_control(seat) =>
      "The name in seat {seat + 1} has a hidden control for the direction of text. Type it afresh."
    :piled_accents(seat) =>
      "The name in seat {seat + 1} has more than {most_accents} accents in a row."
    :long_name(name) => "“{name}” is too long. A name has at most {longest_name} characters."
    :cast_name(name) => "“{name}” is a cast member’s name. Pick another."
    :shared_name(name) => "Two seats are called “{name}”. Each needs a name of its own."
    :you_in_company => "“You” is only for a lone person. Give everyone a name."
  }
}

table style_of(rival: Rival) -> Str {
  :marge => "guards her storylines"
  :sal   => "grabs the ratings"
  :bev   => "steals whenever she can"
}

pub view SeatingDialog(offered: List<Seat>, on.start: Seats, on.close) {
  var chairs = List.filled_by(offered.size, id => chair_for(id, offered[id]))
  var next_id = offered.size
  var was_refused = false

  // A new seat goes to a rival who hasn't got one, if there is any.
  fn add_chair() {
    if @chairs.size == most_seats { return }
    rival = Rival.all.first_where(
      free => not @chairs.any(chair => is_same_name(chair.seat().called(), free.called))
    )
    @chairs.push(Chair { id: @next_id, rival })
    @next_id += 1
  }

  fn start() {
    seats = Seats(@chairs.map(chair => chair.seat())) catch _ {
      @was_refused = true
      return
    }

    on.start(seats)
  }

  <dialog.Dialog class="seating" aria-label="Seats" on.close={on.close()}>
    <form on.submit={start()}>
      <h2>"Who’s in the writers’ room?"</h2>
      <ol aria-label="Seats, in turn order" tabindex="-1">
        for position, chair in @chairs {
          <ChairRow
            position={position}
            chair={edit @chairs[position]}
            can_leave={@chairs.size > fewest_seats}
            on.leave={@chairs.retain(other => other.id != chair.id)}
          />
        }
      </ol>
      if @was_refused and problem_with(@chairs) is some(problem) {
        <p class="problem" role="alert">{problem}</p>
      }
      <footer>
        <button
          type="button"
          class="add"
          disabled={@chairs.size == most_seats}
          on.click={add_chair()}
        >
          "Add a seat"
        </button>
        <button type="button" on.click={on.close()}>"Never mind"</button>
        <button class="primary">"Start writing"</button>
      </footer>
    </form>
  </dialog.Dialog>
}

view ChairRow(position: Int, edit chair: Chair, can_leave: Bool, on.leave) {
  <li data-writer={position}>
    <b aria-hidden="true">{position + 1}</b>
    <select
      aria-label="Seat {position + 1}"
      value={@chair.rival?.name else "person"}
      on.change={@chair.rival = Rival.from_name(value)}
    >
      <option value="person">"Person"</option>
      for rival in Rival.all { <option value={rival.name}>{rival.called}</option> }
    </select>
    if @chair.rival is some(rival) {
      <small>"A rival who {style_of(rival)}."</small>
    } else {
      <input
        aria-label="Name in seat {position + 1}"
        placeholder="Name"
        autocomplete="off"
        value={edit @chair.name}
      />
    }
    <button
      type="button"
      class="ghost icon"
      aria-label="Remove seat {position + 1}"
      disabled={not can_leave}
      on.click={on.leave()}
    >
      <Icon name={icons.x}/>
    </button>
  </li>
}
