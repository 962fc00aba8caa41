// The whole evening, call by call, and the list of every slip.
import fields
import extra/data_table
import ./calls { Call }
import ./dance { Step }
import ./findings { Findings }
import ./marks { Chip, Shape }
import ./pattern { Pattern, place_count, places }
import ./program { Cue }

const patch_size = 28

pub view Record(findings: Findings) {
  rounds = findings.steps.chunks_by(step => step.cue.round)

  <section class="sheet light record">
    <p class="eyebrow">"The record"</p>
    <h2>"Your evening, as a quilt"</h2>
    <p>
      "Here is every call that he made, with a row for each trip round the ring. Read it like a "
      "book. A question mark is a hiccup. A dark patch is a slip, where he jumped to another stripe."
    </p>
    <div class="quilts">
      for i, steps in rounds key i {
        <Quilt round={i + 1} secret={findings.pattern} cues={steps.map(step => step.cue)}/>
      }
    </div>
    <Slips secret={findings.pattern} steps={findings.steps}/>
  </section>
}

// Returns each cue's row. A row ends when the next place isn't further to the right.
fn rows_of(cues: [Cue]) -> List<Int> {
  var rows = List<Int>(), row = 0
  for i, cue in cues {
    if i > 0 and cue.place <= cues[i - 1].place { row += 1 }
    rows.push(row)
  }

  rows
}

view Quilt(round: Int, secret: Pattern, cues: List<Cue>) {
  rows = rows_of(cues)
  height = ((rows.last() else 0) + 1) * patch_size

  <figure>
    <figcaption>"Round {round}"</figcaption>
    <svg
      viewBox="0 0 {place_count * patch_size} {height}"
      role="img"
      aria-label={cues.size.with_noun("call", "calls")}
    >
      for place in places {
        <rect
          class="stripe call-{secret.call_at(place).name}"
          x={place * patch_size}
          width={patch_size}
          height={height}
        />
      }
      for i, cue in cues key i { <Patch cue={cue} row={rows[i]}/> }
    </svg>
  </figure>
}

view Patch(cue: Cue, row: Int) {
  x = cue.place * patch_size + patch_size / 2
  y = row * patch_size + patch_size / 2

  <g class="patch {cue.kind.name} call-{cue.call.name}" transform="translate({x} {y})">
    <rect x="-13" y="-13" width="26" height="26" rx="4"/>
    if cue.kind == :hiccup {
      <text y="6">"?"</text>
    } else {
      <g transform="scale(0.65)"><Shape call={cue.call}/></g>
    }
  </g>
}

// `number` counts the evening's calls from 1.
data Slip { number: Int, round: Int, due: Call, called: Call, first_key: Call?, ms: Int? }
Slip is fields.Fields

fn slips_in(secret: Pattern, steps: [Step]) -> List<Slip> {
  var slips = List<Slip>()
  for i, step in steps {
    if step.cue.kind != :slip { continue }
    slips.push(Slip {
      number: i + 1,
      round: step.cue.round,
      due: secret.rule_at(step.cue.origin()).next,
      called: step.cue.call,
      first_key: step.first_key,
      ms: step.ms,
    })
  }

  slips
}

view Slips(secret: Pattern, steps: List<Step>) {
  live slips = slips_in(secret, steps)
  live columns = [
    data_table.column("number", "Call"),
    data_table.column("round", "Round"),
    data_table.column("due", "The rule said", sortable: false),
    data_table.column("called", "He called", sortable: false),
    data_table.column("first_key", "You first pressed", sortable: false),
    data_table.column("ms", "Your time", numeric: true),
  ]
  live table = data_table.table(@slips, slip => "{slip.number}", @columns)
  live fooled = @slips.count(slip => slip.first_key == slip.due)

  <details>
    <summary>
      "He slipped {@slips.size.with_noun("time", "times")}. "
      if @fooled > 0 {
        "At {@fooled} of them, you pressed what the rule said and not what he did. "
      }
      "See every slip."
    </summary>
    <data_table.Table table={@table} label="Every slip" empty="You left before his first slip.">
      view cell(slip, field) {
        match field {
          "number" => "No. {slip.number}"
          "due" => <Chip call={slip.due}/>
          "called" => <Chip call={slip.called}/>
          "first_key" => if slip.first_key is some(key) { <Chip call={key}/> } else { "Nothing" }
          "ms" => if slip.ms is some(ms) { "{ms} ms" } else { "Paused" }
          else => "{@table.cell_text(slip, field)}"
        }
      }
    </data_table.Table>
    <data_table.Footer table={@table}/>
  </details>
}
