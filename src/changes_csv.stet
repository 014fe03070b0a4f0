// A comparison as CSV, for invoices: a row for each client and campaign, and then overhead.
import printf
import ./campaigns { overhead }
import ./changes { Comparison, Row }
import ./split { Money }
import ./spreadsheet

pub fn text_of(compared: Comparison) -> Text {
  var rows = spreadsheet.writer()
  rows.write_row(["client", "campaign", "before", "after", "debit", "credit"])
  rest = Row { client: "", campaign: overhead, change: compared.for_overhead() }
  for row in compared.by_campaign() + [rest] {
    amounts = row.change.columns().map(cents => Money.units(cents).text())
    rows.write_row([printf.replace_control_chars(row.client), row.campaign] + amounts)
  }

  rows.take_text()
}
