// The list of what the check found.
import fields
import extra/data_table
import ../rules/findings { Finding, Slack }
import ../state/analysis
import ../state/commands { Command }
import ../state/document
import ../state/requests
import ./words

pub data Line { index: Size, kind: Text, place: Text, worst: Text }
pub Line is fields.Fields

const slacks: List<Slack> = [5, 10, 20, 30, 50]

pub view Findings() {
  live lines =
    List.filled_by(analysis.findings.size, index => line_of(index, analysis.findings[index]))
  live columns = [
    data_table.column("kind", "Finding", sortable: false),
    data_table.column("place", "Where", sortable: false),
    data_table.column("worst", "At worst", sortable: false, numeric: true),
    data_table.actions_column("Mend", width: 72),
  ]
  live table = data_table.table(@lines, line => "{line.index}", @columns)

  <section class="panel findings" aria-label="Findings">
    <header>
      <h2>"Findings"</h2>
      <label class="setting">
        "Unused past"
        <select value={document.current.slack} on.change={requests.set_slack(value)}>
          for slack in slacks { <option value={slack}>"{slack} % spare"</option> }
        </select>
      </label>
    </header>
    if @lines.is_empty() {
      <p class="empty">
        if document.current.allowances.are_zero() {
          "Nothing is over the ceiling, untested or far below it."
        } else {
          "No crossing is over the allowed current, untested or far below it."
        }
      </p>
    } else {
      <data_table.Table table={@table} label="Findings" cards={false} style.max-height="19rem">
        view cell(line, field) { <FindingCell line={line} field={field}/> }
      </data_table.Table>
      if @table.page_count > 1 { <data_table.Footer table={@table}/> }
    }
    <p class="coverage">{words.coverage(analysis.check)}</p>
  </section>
}

view FindingCell(line: Line, field: Str) {
  finding = analysis.findings.get(line.index) else return

  match field {
    "kind" => <span class="kind" data-kind={finding.kind}>{line.kind}</span>
    "place" => {
      <button class="link" on.click={requests.inspect(finding)}>{line.place}</button>
      if finding.is_hidden and finding.kind == :overshoot { <small>"Hidden between cells"</small> }
    }
    "worst" => <span class="worst" data-kind={finding.kind}>{line.worst}</span>
    else => match finding.kind {
      :overshoot => <MendButton finding={finding} command={:fit} verb="Fit"/>
      :unused => <MendButton finding={finding} command={:raise} verb="Raise"/>
      :untested => {}
    }
  }
}

view MendButton(finding: Finding, command: Command, verb: Str) {
  // The next finding moves up under the pointer, so a double click mustn't mend that one too.
  <button
    class="small"
    aria-label="{verb} {words.region(finding.from, finding.to)}"
    on.click={if event.click_count < 2 { requests.mend(finding, command) }}
  >
    {verb}
  </button>
}

fn line_of(index: Size, finding: Finding) -> Line {
  worst = if finding.kind == :untested { "No data" } else { words.standing(finding.worst) }
  Line { index, kind: finding.kind.label, place: words.region(finding.from, finding.to), worst }
}
