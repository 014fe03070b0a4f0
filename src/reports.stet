// The commands that read a month's measurements and print what follows from them.
import io
import time
import ./campaigns { overhead }
import ./evidence
import ./ledger { Ledger }
import ./measurements { Condition }
import ./refusal { Refusal }
import ./timeline { Timeline }

pub fn print_evidence(books: Ledger, month: time.YearMonth, campaign: Text?) -> Condition {
  catalog = books.catalog()
  if campaign is some(name) and name != overhead and not catalog.clients.has(name) {
    fail Refusal { message: "there's no campaign called {name}" }
  }

  recorded = measurements.find_month(books, month)
  var spans = Timeline.new(catalog), condition: Condition? = none
  io.with_stdout(print => {
    print(evidence.heading())
    condition = recorded.read(interval => {
      for span in spans.add(interval) { print(evidence.rows_of(span, campaign)) }
    })

    for span in spans.finish() { print(evidence.rows_of(span, campaign)) }
  })

  condition else panic("the closure has run")
}
