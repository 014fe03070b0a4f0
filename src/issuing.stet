// The command that saves a month's statement as its next revision.
import time
import ./draft { Draft, Terms }
import ./ledger { Ledger }
import ./measurements { Condition }
import ./refusal { Refusal }
import ./revision { Revision }
import ./statement_text { Edition, Report }
import ./names

// Returns the new revision's number.
pub fn issue(
  books: Ledger,
  month: time.YearMonth,
  terms: Terms,
  reason: Text?,
  is_as_found: Bool,
) -> Int {
  // All that it writes is a new revision.
  claim never uses files except [files.read, Ledger.add_revision]

  // That follows the latest one, so the debits and credits add up over all of them.
  claim before Ledger.add_revision(_, issued) {
    last Ledger.latest_revision returned latest and issued.follows(latest)
  }

  // It has the cost and percentage that were given, or else the latest one's.
  claim before Ledger.add_revision(_, issued) {
    last Ledger.latest_revision returned latest
      and issued.month == month
      and issued.cost == (terms.cost else latest?.cost)
      and issued.cpu_percent == (terms.cpu_percent else latest?.cpu_percent else 70)
  }

  // Nothing is revised without a reason, or issued from doubtful measurements unless that's asked.
  claim before Ledger.add_revision(_, issued) {
    last Ledger.latest_revision returned latest
      and (latest is none or reason is not none)
      and (is_as_found or issued.condition.damaged_lines.is_empty())
      and (is_as_found or latest is none or latest?.condition.sha256 == issued.condition.sha256)
  }

  loop {
    latest = books.latest_revision(month)
    (cost, cpu_percent) = terms.price(latest)
    if not has_ended(month, Clock.now()) { fail Refusal { message: "{month} hasn't ended in UTC" } }
    if latest is not none and reason is none {
      fail Refusal { message: "{month} has been issued, so a revision needs a --reason" }
    }

    next = Draft.read(books, month, latest, terms.uses_present_campaigns)
    report = next.report(books, cost, cpu_percent)
    if not is_as_found { check_measurements(report.condition, latest) }
    known = next.known_names(books)

    // If another command has taken this number meanwhile, start again from the revision it issued.
    if books.add_revision(as_issued(next, report, reason, known)) { return next.number() }
  }
}

fn has_ended(month: time.YearMonth, now: Moment) -> Bool { month < time.date(now).year_month() }

fn check_measurements(found: Condition, latest: Revision?) {
  if not found.damaged_lines.is_empty() {
    fail Refusal { message: "some measurements are damaged; --as-found issues it without them" }
  }

  if latest is some(issued) and found.sha256 != issued.condition.sha256 {
    fail Refusal {
      message: "the measurements have changed since revision {issued.number}; --as-found accepts that",
    }
  }
}

fn as_issued(next: Draft, report: Report, reason: Text?, known: names.Names) -> Revision {
  issued = Report { ..report, edition: Edition { ..report.edition, is_draft: false, reason } }
  Revision {
    month: next.month,
    number: next.number(),
    cost: report.priced.cost,
    cpu_percent: report.priced.cpu_percent,
    catalog: next.catalog,
    corrected: next.corrected,
    condition: report.condition,
    compared: report.edition.compared,
    in_full: issued.in_full(),
    by_client: Map.of(next.clients().keys(), client => (client, issued.for_client(client, known))),
  }
}
