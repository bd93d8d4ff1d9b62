// The table of readings, and what they've shown about the sun.
import fields
import extra/data_table
import ./marks { MarkIcon, MarkKey }
import ./notebook { Notebook, Verdict }
import ./play
import ./units { Spot }
import ./words

// The table sorts by these fields, so they're numbers.
data Row { number: Int, along: Int, depth: Int, hour: Int, felt: Int, steady: Int }
Row is fields.Fields

fn Row.spot(self) -> Spot { Spot { along: @along, depth: @depth } }

fn rows_of(notes: Notebook) -> List<Row> {
  var rows = List<Row>()
  for i, reading in notes.readings {
    steady = notes.steady_heat(reading.spot) else continue
    Spot { along, depth } = reading.spot
    rows.push(Row {
      number: i + 1,
      along,
      depth,
      hour: reading.hour,
      felt: reading.felt,
      steady: steady.middle(),
    })
  }

  rows
}

pub view Notes() {
  live columns = [
    data_table.column("number", "#"),
    data_table.column("along", "Along", numeric: true),
    data_table.column("depth", "Depth", numeric: true),
    data_table.column("hour", "Hour", numeric: true),
    data_table.column("felt", "Felt", numeric: true),
    data_table.column("steady", "Steady", numeric: true),
  ]
  live table =
    data_table.table(rows_of(play.notes), row => "{row.number}", @columns, default_sort: "-number")

  <section class="notes" aria-label="Notebook">
    <header>
      <h2>"Notebook"</h2>
      <p class="sun">{words.sun_strength(play.notes.possible_suns())}</p>
    </header>
    <MarkKey/>
    <data_table.Table table={@table} label="Readings" cards={false}>
      view cell(row, field) { <Cell row={row} field={field}/> }
    </data_table.Table>
  </section>
}

view Cell(row: Row, field: Str) {
  match field {
    "number" => <div class="reading">
      if play.notes.mark(row.spot()) is some(mark) { <MarkIcon mark={mark}/> }
      <button
        class="link"
        aria-label="Aim at reading {row.number}"
        aria-current={if row.spot() == play.aim { "true" }}
        on.click={play.aim_at(row.spot())}
      >
        "{row.number}"
      </button>
    </div>
    "along" => "{words.meters(row.along)}"
    "depth" => "{row.depth} cm"
    "hour" => "{words.clock(row.hour * 60)}"
    "felt" => "{words.degrees(row.felt)}"
    else => {
      steady = play.notes.steady_heat(row.spot()) else return
      <b class="verdict-{play.notes.verdict(row.spot()).name}">{words.degrees_between(steady)}</b>
    }
  }
}

pub view FirstSteps() {
  <section class="notes first-steps" aria-label="How to begin">
    if play.rules == :one_egg { <OneEggSteps/> } else { <LayingDaySteps/> }
  </section>
}

view OneEggSteps() {
  <ol>
    <li>
      <b>"Aim"</b>
      " anywhere in the ash, choose an hour, and probe. A beak feels the vents and the sun together."
    </li>
    <li>
      <b>"Take away the sun."</b>
      " Probe when it adds nothing, or measure it: probe one spot 5 cm down at 14:00 and 02:00."
    </li>
    <FlagStep/>
    <li><b>"Bury the egg"</b>" as shallow as is safe. The chick has to dig itself out."</li>
  </ol>
}

view LayingDaySteps() {
  <ol>
    <li>
      <b>"Probe from 06:00 to 05:00."</b>
      " Each probe uses up its hour and every earlier one. Flags and eggs take no time."
    </li>
    <FlagStep/>
    <li>
      <b>"Bury three eggs"</b>
      " outside the stripes. You learn their fates only with the third. Hatch them all, with "
      "readings to spare, to set a record."
    </li>
  </ol>
}

view FlagStep() {
  <li>
    <b>"Flag each vent,"</b>
    " where the steady heat at one depth is highest. {words.shoulder_warning}"
  </li>
}
