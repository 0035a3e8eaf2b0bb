// What each group pays in all, and how that has changed.
import fields
import extra/data_table { column }
import ../rules/amounts { Usd }
import ../rules/group { GroupId, max_groups }
import ../rules/report { Line, Report }
import ../show
import ../story
import ./bar { Bar, Change }
import ./swatch { GroupName }

// The row for all of the groups together has no id.
data Row is fields.Fields {
  id: GroupId?,
  name: Text,
  last: Usd,
  total: Usd,
  change: Usd,
  shift: Usd,
}

fn Row.of(line: Line) -> Row {
  (last, total) = (line.last_total, line.total)
  Row {
    id: line.group.id,
    name: line.group.name,
    last,
    total,
    change: total - last,
    shift: line.shift,
  }
}

fn Row.of_levy(report: Report) -> Row {
  (last, total) = (report.last_levy, report.levy)
  shift = report.lines.sum(line => line.shift)
  Row { id: none, name: "The whole levy", last, total, change: total - last, shift }
}

pub view Burden(report: Report) {
  var query = data_table.Query { page_size: max_groups }
  live columns = [
    column("name", "Group"),
    column("last", "Last year"),
    column("total", "This year"),
    column("change", "Change"),
    column("shift", "Moved by caps"),
  ]
  live table = data_table.table(
    report.lines.map(line => Row.of(line)),
    row => "{row.id else -1}",
    @columns,
    query: @query,
    on.query: @query = value,
  )

  <section id="burden" class.large={is_large(report)} aria-label="Who carries the change">
    <hgroup><h2>"Who carries the change"</h2><p>{story.effect_of_caps(report)}</p></hgroup>
    <data_table.Table table={@table} label="Totals by group">
      view body() {
        <data_table.Rows table={@table}>
          view row(index, row) {
            <data_table.TableRow table={@table} index={index} row={row}>
              view cell(record, field) { <Cell report={report} row={record} field={field}/> }
            </data_table.TableRow>
          }
        </data_table.Rows>
        <tr class="levy">
          for it in @columns key it.field {
            <td>
              <span class="narrow-only muted">
                if it.field != "name" { {it.label} }
              </span>
              <div><Cell report={report} row={Row.of_levy(report)} field={it.field}/></div>
            </td>
          }
        </tr>
      }
    </data_table.Table>
  </section>
}

// From a billion dollars up, there's no room for the shares and the bars beside their figures.
fn is_large(report: Report) -> Bool {
  max(max(report.last_levy, report.levy), report.uncapped_levy) >= 1_000_000_000
}

view Cell(report: Report, row: Row, field: Str) {
  match field {
    "name" => if report.lines.first_where(line => line.group.id == row.id) is some(line) {
      <GroupName group={line.group}/>
    } else {
      <b>{row.name}</b>
    }
    "last" => <Part amount={row.last} whole={report.last_levy}/>
    "total" => <Part amount={row.total} whole={report.levy}/>
    "change" => <div class="change">
      changes = report.lines.map(line => line.total - line.last_total)
      <Change amount={row.change}/>
      if row.id is not none {
        <Bar
          from={0}
          to={row.change}
          low={min(changes.min() else 0, 0)}
          high={max(changes.max() else 0, 0)}
        />
      }
    </div>
    else => <Change amount={row.shift}/>
  }
}

view Part(amount: Usd, whole: Usd) {
  <span>
    <span class="figure">{show.money(amount)}</span><small>{show.share(amount, whole)}</small>
  </span>
}
