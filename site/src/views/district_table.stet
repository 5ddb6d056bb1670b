import fields
import extra/data_table { column }
import ../rules/caller { Side, call }
import ../rules/words
import ../state/darkroom
import ../state/playback

data Row {
  index: Int,
  name: Text,
  seats: Int?,
  amber: Int,
  cyan: Int,
  lead: Int,
  uncounted: Int,
  call: Text,
  winner: Side?,
}

Row is fields.Fields

fn row_for(district: Size) -> Row {
  returns = darkroom.night.returns(:district(district), playback.moment)
  winner = if call(returns) is :called(side) { some(side) } else { none }
  Row {
    index: district,
    name: darkroom.election.districts[district],
    seats: darkroom.scoring.seats_of(district),
    amber: returns.amber,
    cyan: returns.cyan,
    lead: returns.standing().lead(:amber).abs(),
    uncounted: returns.uncounted,
    call: words.desk_call(darkroom.election, darkroom.night, :district(district), playback.moment),
    winner,
  }
}

pub view DistrictTable() {
  live rows = List.filled_by(darkroom.election.districts.size, district => row_for(district))
  live columns = [
    column("name", "District"),
    column("seats", "Seats", numeric: true),
    column("amber", darkroom.election.amber_name, numeric: true),
    column("cyan", darkroom.election.cyan_name, numeric: true),
    column("lead", "Lead", numeric: true),
    column("uncounted", "Uncounted", numeric: true),
    column("call", "Call", sortable: false),
  ].filter(shown => shown.field != "seats" or darkroom.scoring.is_by_seats())
  live table = data_table.table(@rows, row => "{row.index}", @columns)

  <section aria-labelledby="desk-title">
    <header class="section-head">
      <hgroup>
        <h2 id="desk-title">"The caller's desk at {words.clock(playback.moment)}"</h2>
        <p>
          "A district is called only when its lead exceeds all its uncounted ballots."
          if darkroom.scoring.is_by_seats() { " Its winner then takes all its seats." }
        </p>
      </hgroup>
    </header>
    <data_table.Table table={@table} label="Districts">
      view cell(row, field) {
        match field {
          "name" => "{row.name}"
          "seats" => if row.seats is some(seats) { "{seats}" }
          "amber" => "{row.amber.with_commas()}"
          "cyan" => "{row.cyan.with_commas()}"
          "lead" => "{row.lead.with_commas()}"
          "uncounted" => "{row.uncounted.with_commas()}"
          else => <span
            class="call"
            class.amber={row.winner == :amber}
            class.cyan={row.winner == :cyan}
          >
            {row.call}
          </span>
        }
      }
    </data_table.Table>
  </section>
}
