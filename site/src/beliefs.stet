// Compares, rule by rule, what the player guessed on the floor with what they could say afterward.
import fields
import extra/data_table
import ./findings { Findings, RuleFinding }
import ./pattern { Place }
import ./secret { RuleText }
import ./witnesses { Tally }

data Row { place: Place }
Row is fields.Fields

pub view Beliefs(findings: Findings) {
  live columns = [
    data_table.column("rule", "His rule", sortable: false, has_data: false),
    data_table.column("feet", "Your guesses at hiccups", sortable: false, has_data: false),
    data_table.column("head", "Your answer afterward", sortable: false, has_data: false),
  ]
  live rows = findings.rules.map(finding => Row { place: finding.place })
  live table = data_table.table(@rows, row => "{row.place}", @columns)

  <section class="sheet light beliefs">
    <p class="eyebrow">"What you believed"</p>
    <h2>"You named {findings.rules_named()} of the 8 rules"</h2>
    <p>
      "Of the calls, you said " <q>{findings.impression.answer}</q>
      ". Picking every answer at random would name 2 or 3 rules, on average."
    </p>
    <data_table.Table table={@table} label="Feet and head, rule by rule">
      view cell(row, field) {
        finding = findings.rules[row.place]
        match field {
          "rule" => <RuleText rule={finding.rule}/>
          "feet" => if finding.hiccups.is_empty() {
            "None"
          } else {
            <Tally hiccups={finding.hiccups}/>
          }
          else => <Answer finding={finding}/>
        }
      }
    </data_table.Table>
  </section>
}

view Answer(finding: RuleFinding) {
  <span class="answer" class.right={finding.is_named()}>
    if finding.named is some(call) {
      "{call.label} {if finding.is_named() { "✓" } else { "×" }}"
    } else {
      "No idea"
    }
  </span>
}
