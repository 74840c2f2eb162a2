// The measurements, the list of pauses, and the table that explains each impulse.
import fields
import extra/data_table
import ../rules/journeys { Journey }
import ../rules/measurements { measure }
import ../rules/story { Outcome, describe_pause, outcome, resets, story }
import ../state/editor
import ../state/selection

data Row { number: Int, at: Int, impulse: Text, outcome: Text, pr: Text, resets: Text, story: Text }
Row is fields.Fields

// One page holds the rows of the busiest strip, so that a printout has them all.
const all_rows = data_table.Query { page_size: 300 }

live rows = List.filled_by(editor.journeys.size, i => row_for(i + 1, editor.journeys[i]))

fn row_for(number: Int, journey: Journey) -> Row {
  Row {
    number,
    at: journey.at,
    impulse: journey.kind.label,
    outcome: outcome(editor.timeline, journey).label,
    pr: journey.pr_interval().map(ms => "{ms}") else "–",
    resets: pacemakers_reset(journey),
    story: story(editor.timeline, editor.journeys, journey),
  }
}

pub fn pacemakers_reset(journey: Journey) -> Text {
  letters = resets(editor.timeline, journey).map(tier => tier.letters)
  if letters.is_empty() { "None" } else { letters.join(", ") }
}

pub view Measurements() {
  <dl class="measurements">
    for it in measure(editor.timeline, editor.journeys) {
      <div><dt>{it.name}</dt><dd>{it.reading}</dd></div>
    }
  </dl>
}

pub view OutcomeBadge(journey: Journey) {
  live result = outcome(editor.timeline, journey)

  <span
    class="badge"
    class.success={@result == :passes}
    class.primary={@result == :re_enters}
    class.warning={@result is :one_way | :stalls_upward}
    class.danger={@result == :stalls}
  >
    {@result.label}
  </span>
}

view Pauses() {
  live pauses = editor.rhythm.pauses_on_strip()

  if not @pauses.is_empty() {
    <ul class="pauses" aria-label="Pauses">
      for i, pause in @pauses key i { <li class={pause.tier.name}>{describe_pause(pause)}</li> }
    </ul>
  }
}

// With `can_select`, pressing a row selects its impulse.
pub view Explanation(can_select: Bool) {
  live columns = [
    data_table.column("number", "No.", sortable: false, numeric: true),
    data_table.column("at", "At (ms)", sortable: false, numeric: true),
    data_table.column("impulse", "Impulse", sortable: false),
    data_table.column("outcome", "Outcome", sortable: false),
    data_table.column("pr", "PR (ms)", sortable: false, numeric: true),
    data_table.column("resets", "Resets", sortable: false),
    data_table.column("story", "What happens", sortable: false),
  ]
  live table = data_table.table(@rows, row => "{row.number}", @columns, all_rows)

  <Pauses/>
  <data_table.Table
    table={@table}
    label="What happens to each impulse"
    class="explanation"
    empty="Nothing fires. Switch on a pacemaker, or place an impulse."
  >
    view cell(row, field) {
      journey = editor.journeys.get(row.number - 1) else return
      match field {
        "at" => "{row.at}"
        "impulse" if can_select => <button
          class="plain row-link kind {journey.tier.name}"
          aria-label="Select impulse {row.number}, {row.impulse}"
          aria-current={editor.selected?.id == journey.id}
          on.click={selection.select(journey.id)}
        >
          {row.impulse}
        </button>
        "impulse" => <span class="kind {journey.tier.name}">{row.impulse}</span>
        "outcome" => <OutcomeBadge journey={journey}/>
        "resets" => <span class="resets">{row.resets}</span>
        "story" => <span class="story">{row.story}</span>
        else => "{@table.cell_text(row, field)}"
      }
    }
  </data_table.Table>
}
