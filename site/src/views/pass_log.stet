// The table of evidence.
import fields
import icons { Icon }
import extra/data_table { column }
import ../rules/physics { Launch, Outcome }
import ../rules/reading { Comparison, bend }
import ../state/display
import ../state/survey
import ../state/theory
import ./wording { bearing_text, turn_text }

pub data Figures { exit: Text, bend: Text = "–", days: Text = "–", speed: Text = "–" }
pub Figures is fields.Fields

pub data Entry {
  number: Int,
  course: Text,
  launch_speed: Text,
  seen: Figures,
  predicted: Figures,
  fit: Int?,
  is_match: Bool,
}

pub Entry is fields.Fields

fn figures(launch: Launch, outcome: Outcome) -> Figures {
  :emerged(exit) = outcome else return Figures { exit: "lost" }
  Figures {
    exit: bearing_text(exit.at.bearing()),
    bend: turn_text(bend(launch, exit), places: 1),
    days: exit.days.to_fixed(1),
    speed: exit.velocity.length().to_fixed(1),
  }
}

fn entry_for(comparison: Comparison) -> Entry {
  (pass, launch) = (comparison.pass, comparison.pass.launch)
  Entry {
    number: pass.number,
    course: "{launch.bearing}°, {turn_text(F64(launch.angle))}",
    launch_speed: "{launch.speed} km/s",
    seen: if pass.seen is some(seen) { figures(launch, seen) } else { Figures { exit: "inside…" } },
    predicted: figures(launch, comparison.predicted.outcome),
    fit: comparison.fit(),
    is_match: comparison.is_match(),
  }
}

pub view PassLog() {
  live columns = [
    column("number", "#"),
    column("sent", "Sent", has_data: false),
    column("exit", "Exit", numeric: true, has_data: false),
    column("bend", "Bend", numeric: true, has_data: false),
    column("days", "Days", numeric: true, has_data: false),
    column("speed", "km/s", numeric: true, has_data: false),
    column("fit", "Fit"),
    column("aside", "Set aside", has_data: false),
  ]
  live entries = theory.comparisons.map(entry_for)
  live table =
    data_table.table(@entries, entry => "{entry.number}", @columns, default_sort: "-number")

  <section class="evidence" aria-label="Evidence">
    <header>
      <h2>"Evidence"</h2>
      <span class="legend seen">"seen"</span>
      <span class="legend predicted">"predicted"</span>
      <label class="other-paths">
        "Other paths"
        <input
          type="checkbox"
          role="switch"
          checked={display.shows_other_paths}
          on.change={display.toggle_other_paths()}
        />
      </label>
    </header>
    <data_table.Table
      table={@table}
      label="Passes"
      class="passes"
      cards={false}
      empty="Each beacon's exit will be logged here."
    >
      view row(index, row) {
        <data_table.TableRow
          table={@table}
          index={index}
          row={row}
          cell={EntryCell}
          class.chosen={survey.chosen_pass == row.record.number}
          class.set-aside={survey.set_aside.has(row.record.number)}
        />
      }
    </data_table.Table>
  </section>
}

view EntryCell(entry: Entry, field: Text) {
  match field {
    "sent" => <small class="sent"><div>{entry.course}</div><div>{entry.launch_speed}</div></small>
    "exit" => <Pair seen={entry.seen.exit} predicted={entry.predicted.exit}/>
    "bend" => <Pair seen={entry.seen.bend} predicted={entry.predicted.bend}/>
    "days" => <Pair seen={entry.seen.days} predicted={entry.predicted.days}/>
    "speed" => <Pair seen={entry.seen.speed} predicted={entry.predicted.speed}/>
    "fit" => if entry.fit is some(fit) {
      <b class="fit" class.matched={entry.is_match}>"{fit}%"</b>
    }
    "aside" => <AsideToggle number={entry.number}/>
    else => <PassButton number={entry.number}/>
  }
}

view Pair(seen: Str, predicted: Str) {
  <div class="seen">{seen}</div>
  <div class="predicted"><span class="sr-only">"predicted "</span><span>{predicted}</span></div>
}

view PassButton(number: Int) {
  <button
    class="plain row-link pass-number"
    aria-label="Beacon {number}"
    aria-pressed={survey.chosen_pass == number}
    on.click={survey.choose_pass(number)}
  >
    "{number}"
  </button>
}

view AsideToggle(number: Int) {
  <button
    class="plain aside-toggle"
    aria-label="Set aside beacon {number}"
    aria-pressed={survey.set_aside.has(number)}
    disabled={not survey.can_set_aside(number)}
    on.click={survey.toggle_aside(number)}
  >
    <Icon name={icons.eye_off}/>
  </button>
}
