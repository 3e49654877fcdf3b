// The table of evidence.
import fields
import extra/data_table { column }
import ./physics { Launch, Outcome }
import ./reading { Reading, bend }
import ./survey
import ./wording { bearing_text, turn_text }

pub data Figures { exit: Text, bend: Text = "", days: Text = "", speed: Text = "" }
pub Figures is fields.Fields

pub data Entry { number: Int, seen: Figures }
pub Entry is fields.Fields

fn figures(launch: Launch, outcome: Outcome) -> Figures {
  :emerged(exit) = outcome else return Figures { exit: "lost" }
  Figures {
    exit: bearing_text(exit.at.bearing()),
    bend: turn_text(bend(launch, exit), places: 1),
    days: exit.days.to_fixed(1),
    speed: exit.velocity.length().to_fixed(1),
  }
}

fn entry_for(pass: Reading) -> Entry {
  seen = pass.seen else return Entry { number: pass.number, seen: Figures { exit: "inside…" } }
  Entry { number: pass.number, seen: figures(pass.launch, seen) }
}

pub view PassLog() {
  live columns = [
    column("number", "#"),
    column("exit", "Exit", numeric: true, has_data: false),
    column("bend", "Bend", numeric: true, has_data: false),
    column("days", "Days", numeric: true, has_data: false),
    column("speed", "km/s", numeric: true, has_data: false),
  ]
  live entries = survey.readings.map(entry_for)
  live table =
    data_table.table(@entries, entry => "{entry.number}", @columns, default_sort: "-number")

  <section class="evidence" aria-label="Evidence">
    <header><h2>"Evidence"</h2></header>
    <data_table.Table
      table={@table}
      label="Passes"
      class="passes"
      cards={false}
      empty="Each beacon's exit will be logged here."
    >
      view row(index, row) {
        <data_table.TableRow
          table={@table}
          index={index}
          row={row}
          cell={EntryCell}
          class.chosen={survey.chosen_pass == row.record.number}
        />
      }
    </data_table.Table>
  </section>
}

view EntryCell(entry: Entry, field: Text) {
  match field {
    "exit" => <span class="seen">{entry.seen.exit}</span>
    "bend" => <span class="seen">{entry.seen.bend}</span>
    "days" => <span class="seen">{entry.seen.days}</span>
    "speed" => <span class="seen">{entry.seen.speed}</span>
    else => <PassButton number={entry.number}/>
  }
}

view PassButton(number: Int) {
  <button
    class="plain row-link pass-number"
    aria-label="Beacon {number}"
    aria-pressed={survey.chosen_pass == number}
    on.click={survey.choose_pass(number)}
  >
    "{number}"
  </button>
}
