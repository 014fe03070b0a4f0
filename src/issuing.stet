// The command that saves a month's statement as its next revision.
import time
import ./draft { Draft, Plan, Terms }
import ./ledger { Ledger }
import ./measurements { Condition }
import ./names { Names }
import ./refusal { Refusal }
import ./revision { Revision }
import ./statement_text { Edition, Report }

// Returns the new revision's number.
pub fn issue(
  books: Ledger,
  month: time.YearMonth,
  terms: Terms,
  reason: Text?,
  is_as_found: Bool,
) -> Int {
  // All that it writes is a new revision.
  claim never uses files except [files.read, Ledger.add_revision]

  // That follows the latest one, so the debits and credits add up over all of them.
  claim before Ledger.add_revision(_, issued) {
    last Ledger.latest_revision returned latest and issued.follows(latest)
  }

  // It has the cost and percentage that were given, or else the latest one's.
  claim before Ledger.add_revision(_, issued) {
    last Ledger.latest_revision returned latest
      and issued.month == month
      and issued.cost == (terms.cost else latest?.cost)
      and issued.cpu_percent == (terms.cpu_percent else latest?.cpu_percent else 70)
  }

  // Nothing is revised without a reason, or issued from doubtful measurements unless that's asked.
  claim before Ledger.add_revision(_, issued) {
    last Ledger.latest_revision returned latest
      and (latest is none or reason is not none)
      and (is_as_found or issued.condition.damaged_lines.is_empty())
      and (is_as_found or latest is none or latest?.condition.sha256 == issued.condition.sha256)
  }

  loop {
    plan = Plan.read(books, month, terms)
    if not has_ended(month, Clock.now()) { fail Refusal { message: "{month} hasn't ended in UTC" } }
    if plan.latest is not none and reason is none {
      fail Refusal { message: "{month} has been issued, so a revision needs a --reason" }
    }

    next = plan.draft(books)
    if not is_as_found { check_measurements(next.report.condition, plan.latest) }
    issued = as_issued(next, reason, next.known_names(books))

    // If another command has taken this number meanwhile, start again from the revision it issued.
    if books.add_revision(issued) { return issued.number }
  }
}

fn has_ended(month: time.YearMonth, now: Moment) -> Bool { month < time.date(now).year_month() }

fn check_measurements(found: Condition, latest: Revision?) {
  if not found.damaged_lines.is_empty() {
    fail Refusal { message: "some measurements are damaged; --as-found issues it without them" }
  }

  if latest is some(issued) and found.sha256 != issued.condition.sha256 {
    fail Refusal {
      message: "the measurements have changed since revision {issued.number}; --as-found accepts that",
    }
  }
}

fn as_issued(next: Draft, reason: Text?, known: Names) -> Revision {
  edition = Edition { ..next.report.edition, is_draft: false, reason }
  report = Report { ..next.report, edition }
  Revision {
    month: report.month,
    number: edition.number,
    cost: report.priced.cost,
    cpu_percent: report.priced.cpu_percent,
    catalog: report.catalog,
    corrected: report.corrected,
    condition: report.condition,
    compared: edition.compared,
    in_full: report.in_full(),
    by_client: Map.of(next.clients.keys(), client => (client, report.for_client(client, known))),
  }
}
