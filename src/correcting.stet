// The commands that make and withdraw corrections.
import time
import ./campaigns { Catalog }
import ./corrections { Correction, Corrections, Note, Scope, Targets }
import ./ledger { Ledger }
import ./measurements
import ./refusal { Refusal }
import ./timeline { Timeline }

// Returns the new correction's number.
pub fn correct(
  books: Ledger,
  month: time.YearMonth,
  scope: Scope,
  to: Targets,
  reason: Str,
) -> Int {
  // All that it writes is the month's corrections.
  claim never uses files except [files.read, Ledger.change_corrections]

  catalog = books.catalog()
  for campaign in to { catalog.check_name(campaign) }
  var campaigns = to.sorted()
  campaigns.dedup()
  correction = Correction { scope, campaigns, made: Note { at: Clock.now(), reason } }
  if not matches_anything(books, month, catalog, correction) {
    fail Refusal { message: "nothing recorded in {month} matches {scope.words()}" }
  }

  var number = 0
  books.change_corrections(month, (edit saved) => number = saved.add(correction))
  number
}

// One that matched nothing would be a slip that looked like a success.
fn matches_anything(
  books: Ledger,
  month: time.YearMonth,
  catalog: Catalog,
  correction: Correction,
) -> Bool {
  var alone = Corrections.new()
  _ = alone.add(correction)
  var spans = Timeline.new(catalog, alone), is_found = false
  _ = measurements.find_month(books, month).read(interval => {
    if spans.add(interval).any(span => span.assignment.basis == :correction) { is_found = true }
  })

  is_found or spans.finish().any(span => span.assignment.basis == :correction)
}

pub fn withdraw(books: Ledger, month: time.YearMonth, number: Int, reason: Str) {
  claim never uses files except [files.read, Ledger.change_corrections]

  _ = measurements.find_month(books, month)
  note = Note { at: Clock.now(), reason }
  books.change_corrections(month, (edit saved) => saved.withdraw(number, note))
}
