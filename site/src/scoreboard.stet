// Who won, and by how much.
import fields
import icons { Icon }
import extra/data_table
import ../../share/game { Bag, points_per_bag, points_per_guess }
import ../../share/scoring
import ../../src/showing { TripView }
import ./players { Face }
import ./words

pub data Standing {
  seat: Int,
  place: Int,
  name: Text,
  bag_points: Int,
  guess_points: Int,
  points: Int,
}

pub Standing is fields.Fields

fn standings(trip: TripView, lost: [Bag]) -> List<Standing> {
  scores = scoring.scores(trip.revealed, lost)
  rows = trip.players.map(player => {
    score = scores[player.seat]
    Standing {
      seat: player.seat,
      place: scoring.place(score, scores),
      name: player.name,
      bag_points: score.bag_points(),
      guess_points: score.guess_points(),
      points: score.points(),
    }
  })

  rows.sorted_by(row => row.place)
}

pub view Scoreboard(trip: TripView, lost: [Bag], children: view()) {
  live rows = standings(trip, lost)
  live winners = @rows.filter(row => row.place == 1).map(row => row.name)
  live columns = [
    data_table.column("name", "Player", sortable: false),
    data_table.column("bag_points", "Bag points", sortable: false, numeric: true),
    data_table.column("guess_points", "Guess points", sortable: false, numeric: true),
    data_table.column("points", "Total", sortable: false, numeric: true),
  ]
  live table = data_table.table(@rows, row => row.name, @columns)

  <section class="card stack scoreboard">
    // The focus brings the winner into view for someone who was at the foot of their guesses.
    <h2 tabindex="-1" autofocus>
      <Icon name={icons.trophy}/>
      if @winners is [winner] {
        "{winner} wins!"
      } else {
        "{words.listed(@winners)} share the win!"
      }
    </h2>
    <data_table.Table table={@table} label="Scores" cards={false}>
      view cell(row, field) {
        match field {
          "name" => <span class="standing">
            <span class="place">"{row.place}"</span>
            <span class="wide-only"><Face player={trip.players[row.seat]}/></span>
            <span>
              <span class="name">{row.name}</span>
              if trip.players[row.seat].stand_in_handed_in {
                <small class="muted stand-in">"Handed in by a stand-in"</small>
              }
            </span>
          </span>
          "points" => <strong>"{row.points}"</strong>
          else => "{@table.cell_text(row, field)}"
        }
      }
    </data_table.Table>
    <small class="muted">
      "{points_per_bag} points for each bag that arrived, and {points_per_guess} for each right guess."
    </small>
    children()
  </section>
}
