// The list of past runs.
import fields
import icons { Icon }
import extra/data_table
import ../game
import ../rules/entry { Entry }
import ../rules/timing { Seconds }
import ../state/setting { PastRun }
import ../words
import ./medal { MedalBadge }
import ./play_button { PlayButton }
import ./venue_part { VenuePart }

// The figures that the table can be sorted by.
data Row {
  number: Int,
  time: Seconds?,
  start: Seconds?,
  upper: Seconds?,
  middle: Seconds?,
  lower: Seconds?,
}

Row is fields.Fields

fn row_of(entry: Entry) -> Row {
  splits = entry.sheet.splits
  Row {
    number: entry.number,
    time: entry.time(),
    start: splits.get(0),
    upper: splits.get(1),
    middle: splits.get(2),
    lower: splits.get(3),
  }
}

pub view History() {
  live columns = [
    data_table.column("number", words.capitalized(game.noun)),
    data_table.column("time", "Time"),
    data_table.column("start", "Start"),
    data_table.column("upper", "Upper"),
    data_table.column("middle", "Middle"),
    data_table.column("lower", "Lower"),
    data_table.column("plan", "Plan", has_data: false),
    data_table.column("actions", "Actions", has_data: false),
  ]

  live rows = game.past_runs.map(past => row_of(past.entry))
  live table = data_table.table(@rows, row => "{row.number}", @columns, default_sort: "-number")

  <section class="history panel">
    <header><VenuePart part={:history_heading}/></header>
    <data_table.Table
      table={@table}
      label="{words.capitalized(game.noun)}s"
      empty="No {game.noun}s here yet."
    >
      view cell(row, field) {
        past = game.past_runs.first_where(other => other.entry.number == row.number) else return
        match field {
          "time" => <Time past={past}/>
          "plan" => <PlanSummary entry={past.entry}/>
          "actions" => <Actions entry={past.entry}/>
          else => <Reading
            text={@table.cell_text(row, field)}
            is_record={past.records.any(section => section.name == field)}
          />
        }
      }
    </data_table.Table>
    if @table.page_count > 1 { <data_table.Footer table={@table}/> }
  </section>
}

view Reading(text: Str, is_record: Bool) {
  <span
    class="reading"
    class.record={is_record}
    title={if is_record { "Section record" } else { none }}
  >
    {text}
    if is_record { <span class="sr-only">" (record)"</span> }
  </span>
}

view Time(past: PastRun) {
  entry = past.entry

  <span class="time" class.ahead={past.is_best}>
    if entry.time() is some(time) {
      if past.medal is some(medal) { <MedalBadge medal={medal}/> }
      "{time}"
    } else if entry.sheet.is_finished() {
      <span class="behind">"{entry.crew.places.count(place => place.is_taken())} of 4 aboard"</span>
    } else {
      <span class="behind">"Overturned"</span>
    }
  </span>
}

view PlanSummary(entry: Entry) {
  <span class="summary">
    for seat, athlete in entry.plan.order key athlete {
      is_aboard = entry.crew.places[seat].is_taken()
      <span class="jump suit-{athlete.name}" class.failed={not is_aboard}>
        "{athlete.label} {entry.plan.marks[seat]}"
        if not is_aboard { <span class="sr-only">" (missed)"</span> }
      </span>
    }
    <small>{words.angle(entry.plan.angle)}</small>
  </span>
}

view Actions(entry: Entry) {
  <span class="actions">
    <PlayButton
      class="ghost small"
      aria-label="Watch {game.noun} {entry.number}"
      on.press={game.replay(entry.number)}
    >
      <Icon name={icons.play}/>"Watch"
    </PlayButton>
    <VenuePart part={:run_actions(entry)}/>
  </span>
}
