// The counted days as CSV, for a spreadsheet or for her employer.
import csv
import ./rules/ledger { Statement }
import ./rules/logbook { Logbook }
import ./rules/minutes { clock }

const headings: List<Text> = [
  "Date", "Morning", "Afternoon", "Times", "Worked (min)", "Break deducted (min)",
  "Paid absence (min)", "Owed (min)", "Forfeited (min)", "Balance (min)", "Note",
  "Over daily maximum (min)",
]

pub fn to_csv(log: Logbook, statements: [Statement]) -> Text {
  var sheet = csv.Writer.for_people(',')
  sheet.write_row(headings)
  for statement in statements {
    for i, reading in statement.readings() {
      if reading.is_forecast { break }
      (day, entry) = (statement.days[i], log.entry_on(reading.date))
      lost = if day.date == statement.month.last_day() { statement.forfeited } else { 0 }
      times = entry.shift.map(shift => shift.stamps.map(stamp => clock(stamp)).join(" ")) else ""
      for cell in ["{day.date}", entry.morning.label, entry.afternoon.label, times] {
        sheet.write_cell(cell)
      }

      figures: List<Int> = [day.tally.worked, day.tally.deducted, day.paid_leave, day.owed, lost]
      for figure in figures + [reading.balance - lost] { sheet.write_cell("{figure}") }
      sheet.write_cell(entry.note)
      sheet.write_cell("{day.cut}")
      sheet.end_row()
    }
  }

  // Without this mark, Excel doesn't read the file as UTF-8.
  "\u{feff}{sheet.take_text()}"
}
