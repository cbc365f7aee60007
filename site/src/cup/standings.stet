// The Cup's standings, with the best total and the way to a new Cup.
import fields
import icons { Icon }
import extra/data_table
import ../rules/campaign { heat_count }
import ../rules/standings { Standing }
import ../views/medal { MedalBadge }
import ../words
import ./heats

data Row { team: Text }
Row is fields.Fields

// A heat's column is named by its number.
fn column_of(field: Str, label: Str) -> data_table.Column {
  data_table.column(field, label, numeric: field != "place" and field != "name", has_data: false)
}

pub view Standings() {
  live columns = [column_of("place", "Place"), column_of("name", "Team")]
    + List.filled_by(heat_count, at => column_of("{at + 1}", "Heat {at + 1}"))
    + [column_of("total", "Total"), column_of("gap", "Gap")]

  live rows = heats.standings.map(line => Row { team: line.entrant.name() })
  live table = data_table.table(@rows, row => row.team, @columns)

  <section class="standings panel">
    <header>
      <h2>
        if heats.cup.is_over() { "Final standings" } else { "Standings" }
      </h2>
      <small class="best">
        if heats.cup.best() is some(total) {
          "Best total: {words.total(total)}"
          if heats.best_medal is some(medal) { <MedalBadge medal={medal}/> }
        } else {
          "No best total yet"
        }
      </small>
      <button class="small" on.click={heats.offer_new_cup()}>
        <Icon name={icons.rotate_ccw}/>"New Cup"
      </button>
    </header>
    <data_table.Table table={@table} label="Standings" cards={false}>
      view cell(row, field) {
        line = heats.standings.first_where(other => other.entrant.name() == row.team) else return
        <Cell line={line} field={field}/>
      }
    </data_table.Table>
  </section>
}

view Cell(line: Standing, field: Str) {
  // Nobody has a place until they've run.
  (campaign, placing) = (
    line.entrant.campaign,
    if line.entrant.campaign.heats.is_empty() { none } else { line.placing },
  )

  match field {
    "place" => <span class="place">
      if placing is some(own) { "{own.place}" } else { "–" }
    </span>
    "name" => <span class="team" class.ours={line.entrant.team is none}>{line.entrant.name()}</span>
    "total" => if campaign.exit() is some(heat) {
      <span class="total behind">"Out in heat {heat}"</span>
    } else {
      <span class="total">
        if placing is some(own) { {words.total(own.total)} } else { "–" }
      </span>
    }
    "gap" => if placing is some(own) {
      <span class="gap">
        if own.place == 1 { "Leader" } else { {words.margin(own.gap)} }
      </span>
    }
    else => if campaign.heats.first_where(entry => "{entry.number}" == field) is some(entry) {
      if entry.time() is some(time) { "{time}" } else { <span class="behind">"No time"</span> }
    } else {
      "–"
    }
  }
}
