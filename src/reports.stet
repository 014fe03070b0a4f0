// The commands that read a month's measurements and print what follows from them.
import io
import time
import ./draft { Draft }
import ./evidence
import ./ledger { Ledger }
import ./measurements { Condition }
import ./refusal { Refusal }
import ./split { Cents, Percent }
import ./statement_text { Report }
import ./timeline { Timeline }

pub fn print_evidence(books: Ledger, month: time.YearMonth, campaign: Text?) -> Condition {
  catalog = books.catalog()
  if campaign is some(name) { catalog.check_name(name) }
  recorded = measurements.find_month(books, month)
  var spans = Timeline.new(catalog, books.corrections(month)), condition: Condition? = none
  io.with_stdout(print => {
    print(evidence.heading())
    condition = recorded.read(interval => {
      for span in spans.add(interval) { print(evidence.rows_of(span, campaign)) }
    })

    for span in spans.finish() { print(evidence.rows_of(span, campaign)) }
  })

  condition else panic("the closure has run")
}

pub fn print_statement(
  books: Ledger,
  month: time.YearMonth,
  cost: Cents,
  cpu_percent: Percent,
  client: Text?,
) -> Condition {
  next = Draft.read(books, month, latest: none, uses_present_campaigns: true)
  if client is some(name) and not next.clients().has(name) {
    fail Refusal { message: "there's no client called {name}" }
  }

  report = next.report(books, cost, cpu_percent)
  io.write_stdout(if client is some(name) { report.for_client(name) } else { report.in_full() })
  report.condition
}
