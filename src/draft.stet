// Works out a month's statement as things stand, which is what `issue` would save next.
import time
import ./billing { Billing }
import ./campaigns { Catalog, unknown_client }
import ./changes { Charges, Comparison }
import ./corrections { Corrections }
import ./ledger { Ledger }
import ./measurements
import ./names { Names }
import ./revision { Revision }
import ./split { Cents, Percent }
import ./statement { Statement }
import ./statement_text { Edition, Report }

const usual_cpu_percent = 70

// What the command line says. The rest comes from the latest revision.
pub data Terms { cost: Cents?, cpu_percent: Percent?, uses_present_campaigns: Bool }

pub data CostNeeded {}

// The terms, completed from the latest revision. It's quick to read, so a command can look at it
// and refuse before the month is worked out.
pub data Plan {
  month: time.YearMonth,
  latest: Revision?,
  cost: Cents,
  cpu_percent: Percent,
  uses_present_campaigns: Bool,
}

pub fn Plan.read(books: Ledger, month: time.YearMonth, terms: Terms) -> Plan {
  latest = books.latest_revision(month)
  cost = terms.cost else latest?.cost else fail CostNeeded {}
  cpu_percent = terms.cpu_percent else latest?.cpu_percent else usual_cpu_percent
  Plan { month, latest, cost, cpu_percent, uses_present_campaigns: terms.uses_present_campaigns }
}

// The campaigns and corrections that a draft and its evidence go by, and the clients of today.
pub data Sources { catalog: Catalog, corrected: Corrections, present_clients: List<Text> }

pub fn Sources.read(
  books: Ledger,
  month: time.YearMonth,
  latest: Revision?,
  uses_present_campaigns: Bool,
) -> Sources {
  // In this order, the catalog has every campaign that the corrections name.
  corrected = books.corrections(month)
  var catalog = books.catalog()
  present_clients = catalog.clients.values()
  if latest is some(issued) and not uses_present_campaigns {
    catalog = issued.catalog.with_newcomers_from(catalog)
  }

  Sources { catalog, corrected, present_clients }
}

pub data Draft {
  report: Report,
  clients: Set<Text>,  // those that have a statement of their own
  latest: Revision?,
  present_clients: List<Text>,
}

// If it's for a `client` that has no statement, this fails before it reads the measurements.
pub fn Plan.draft(self, books: Ledger, client: Text? = none) -> Draft {
  Sources { catalog, corrected, present_clients } =
    Sources.read(books, @month, @latest, @uses_present_campaigns)

  // One that has lost its last campaign still has its credit to be told of.
  var clients = Set.of(catalog.clients.values())
  if @latest is some(issued) { clients.extend(issued.catalog.clients.values()) }
  if client is some(name) and not clients.has(name) { fail unknown_client(name) }

  Draft { report: @report(books, catalog, corrected), clients, latest: @latest, present_clients }
}

fn Plan.report(self, books: Ledger, catalog: Catalog, corrected: Corrections) -> Report {
  var bill = Billing.new(catalog, corrected)
  condition = measurements.find_month(books, @month).read(interval => {
    invariant bill.is_balanced()

    bill.add(interval)
  })

  (priced, tally) = bill.finish(@cost, @cpu_percent)
  for share in priced.shares { catalog.check_name(share.campaign) }
  compared = Comparison {
    before: @latest?.compared.after else Charges {},
    after: Charges.of(priced, catalog),
  }

  edition = Edition { number: (@latest?.number else 0) + 1, compared }
  Report { month: @month, catalog, corrected, condition, tally, priced, edition }
}

// Returns the names to hide. A reason may name any client, whether of today or of a revision.
pub fn Draft.known_names(self, books: Ledger) -> Names {
  var clients = Set.of(@present_clients)
  if @latest is some(issued) { clients.add_all(books.clients_up_to(issued)) }
  Names.new(@report.catalog, clients)
}
