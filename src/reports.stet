// The commands that read a month's measurements and print what follows from them.
import io
import time
import ./billing { Billing }
import ./evidence
import ./ledger { Ledger }
import ./measurements { Condition }
import ./refusal { Refusal }
import ./split { Cents, Percent }
import ./statement_text { Report }
import ./timeline { Timeline }

pub fn print_evidence(books: Ledger, month: time.YearMonth, campaign: Text?) -> Condition {
  catalog = books.catalog()
  if campaign is some(name) { catalog.check_name(name) }
  recorded = measurements.find_month(books, month)
  var spans = Timeline.new(catalog, books.corrections(month)), condition: Condition? = none
  io.with_stdout(print => {
    print(evidence.heading())
    condition = recorded.read(interval => {
      for span in spans.add(interval) { print(evidence.rows_of(span, campaign)) }
    })

    for span in spans.finish() { print(evidence.rows_of(span, campaign)) }
  })

  condition else panic("the closure has run")
}

pub fn print_statement(
  books: Ledger,
  month: time.YearMonth,
  cost: Cents,
  cpu_percent: Percent,
  client: Text?,
) -> Condition {
  // In this order, the catalog has every campaign that the corrections name.
  corrected = books.corrections(month)
  catalog = books.catalog()
  if client is some(name) and not catalog.clients.values().has(name) {
    fail Refusal { message: "there's no client called {name}" }
  }

  var bill = Billing.new(catalog, corrected)
  condition = measurements.find_month(books, month).read(interval => {
    invariant bill.is_balanced()

    bill.add(interval)
  })

  (priced, tally) = bill.finish(cost, cpu_percent)
  for share in priced.shares { catalog.check_name(share.campaign) }
  report = Report { month, catalog, corrected, condition, tally, priced }
  io.write_stdout(if client is some(name) { report.for_client(name) } else { report.in_full() })
  condition
}
