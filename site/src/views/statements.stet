// The table of monthly statements.
import fields
import time { Date }
import extra/data_table
import ../dates
import ../rules/ledger { Statement }
import ../rules/minutes { length }
import ./parts { Signed }

// A month is held as its first day, which the table knows how to sort.
data Row { month: Date, opening: Int, credited: Int, owed: Int, forfeited: Int, closing: Int }
Row is fields.Fields

fn Row.of(statement: Statement) -> Row {
  Statement { month, opening, credited, owed, forfeited, closing, .. } = statement
  Row { month: month.first_day(), opening, credited, owed, forfeited, closing }
}

pub view StatementsPanel(statements: [Statement], today: Date) {
  live columns = [
    data_table.column("month", "Month"),
    data_table.column("opening", "Opening"),
    data_table.column("credited", "+ Credited"),
    data_table.column("owed", "− Owed"),
    data_table.column("forfeited", "− Forfeited"),
    data_table.column("closing", "= Closing"),
  ]
  live rows = statements.map(each => Row.of(each))
  live table = data_table.table(@rows, row => "{row.month}", @columns, default_sort: "-month")

  <section class="panel" id="statements">
    <h2>"Month by month"</h2>
    <data_table.Table table={@table} label="Monthly statements">
      view cell(row, field) {
        match field {
          "month" => {
            "{dates.month_and_year(row.month.year_month())} "
            if row.month >= today.with_day(1) { <i class="muted">"forecast"</i> }
          }
          "opening" => <Signed amount={row.opening}/>
          "credited" => "{length(row.credited)}"
          "owed" => "{length(row.owed)}"
          "forfeited" => <span class={if row.forfeited > 0 { "warning" } else { "muted" }}>
            {length(row.forfeited)}
          </span>
          else => <b><Signed amount={row.closing}/></b>
        }
      }
    </data_table.Table>
    if @rows.size > data_table.Query {}.page_size { <data_table.Footer table={@table}/> }
  </section>
}
