// The commands that read a month's measurements and print what follows from them.
import io
import time
import ./campaigns { Catalog, unknown_client }
import ./changes_csv
import ./corrections { Corrections }
import ./draft { Plan, Sources, Terms }
import ./evidence
import ./ledger { Ledger }
import ./measurements { Condition }
import ./refusal { Refusal }
import ./revision { Revision }
import ./statement_text { Report }
import ./timeline { Timeline }

pub fn print_evidence(
  books: Ledger,
  month: time.YearMonth,
  uses_present_campaigns: Bool,
  campaign: Text?,
) -> Condition {
  Sources { catalog, corrected, .. } =
    Sources.read(books, month, books.latest_revision(month), uses_present_campaigns)
  var condition: Condition? = none
  io.with_stdout(print => {
    condition = list_evidence(books, month, catalog, corrected, campaign, rows => print(rows))
  })

  condition else panic("the closure has run")
}

pub fn print_issued_evidence(books: Ledger, issued: Revision, campaign: Text?) -> Condition {
  // The rows are held back, as only the last file shows whether the measurements are the same.
  var held = ""
  condition = list_evidence(
    books,
    issued.month,
    issued.catalog,
    issued.corrected,
    campaign,
    rows => held.add(rows),
  )

  // Lines that were moved to another day's file can be damaged, and leave the SHA-256 as it was.
  if condition != issued.condition {
    fail Refusal { message: "the measurements have changed since revision {issued.number}" }
  }

  io.write_stdout(held)
  condition
}

fn list_evidence(
  books: Ledger,
  month: time.YearMonth,
  catalog: Catalog,
  corrected: Corrections,
  campaign: Text?,
  add: fn(Str) fails io.Error,
) -> Condition {
  if campaign is some(name) { catalog.check_name(name) }
  recorded = measurements.find_month(books, month)
  var spans = Timeline.new(catalog, corrected)
  add(evidence.heading())
  condition = recorded.read(interval => {
    for span in spans.add(interval) { add(evidence.rows_of(span, campaign)) }
  })

  for span in spans.finish() { add(evidence.rows_of(span, campaign)) }
  condition
}

pub fn print_statement(
  books: Ledger,
  month: time.YearMonth,
  terms: Terms,
  client: Text?,
) -> Condition {
  next = Plan.read(books, month, terms).draft(books, client)
  io.write_stdout(match client {
    some(name) => next.report.for_client(name, next.known_names(books))
    none => next.report.in_full()
  })

  next.report.condition
}

pub fn print_issued_statement(issued: Revision, client: Text?) -> Condition {
  io.write_stdout(match client {
    some(name) => issued.by_client.get(name) else fail unknown_client(name)
    none => issued.in_full
  })

  issued.condition
}

pub fn print_changes(issued: Revision) -> Condition {
  io.write_stdout(changes_csv.text_of(issued.compared))
  issued.condition
}
