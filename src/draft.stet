// Works out a month's statement as things stand, which is what `issue` would save next.
import time
import ./billing { Billing }
import ./campaigns { Catalog }
import ./changes { Charges, Comparison }
import ./corrections { Corrections }
import ./ledger { Ledger }
import ./measurements
import ./names { Names }
import ./revision { Revision }
import ./split { Cents, Percent }
import ./statement { Statement }
import ./statement_text { Edition, Report }

const usual_cpu_percent = 70

// What the command line says. The rest comes from the latest revision.
pub data Terms { cost: Cents?, cpu_percent: Percent?, uses_present_campaigns: Bool }

pub data CostNeeded {}

pub fn Terms.price(self, latest: Revision?) -> (Cents, Percent) {
  cost = @cost else latest?.cost else fail CostNeeded {}
  (cost, @cpu_percent else latest?.cpu_percent else usual_cpu_percent)
}

pub data Draft {
  month: time.YearMonth,
  latest: Revision?,
  catalog: Catalog,
  corrected: Corrections,
  present_clients: List<Text>,
}

pub fn Draft.read(
  books: Ledger,
  month: time.YearMonth,
  latest: Revision?,
  uses_present_campaigns: Bool,
) -> Draft {
  // In this order, the catalog has every campaign that the corrections name.
  corrected = books.corrections(month)
  var catalog = books.catalog()
  present_clients = catalog.clients.values()
  if latest is some(issued) and not uses_present_campaigns {
    catalog = issued.catalog.with_newcomers_from(catalog)
  }

  Draft { month, latest, catalog, corrected, present_clients }
}

// The number of the revision that it would be.
pub fn Draft.number(self) -> Int { (@latest?.number else 0) + 1 }

// Returns the clients that this or the latest revision knows. One may have lost its last campaign.
pub fn Draft.clients(self) -> Set<Text> {
  var clients = Set.of(@catalog.clients.values())
  if @latest is some(issued) { clients.extend(issued.catalog.clients.values()) }
  clients
}

// A reason may name a former client, or one that a campaign has passed to since the latest
// revision.
pub fn Draft.known_names(self, books: Ledger) -> Names {
  others = books.issued_clients(@month).union(Set.of(@present_clients))
  Names.new(@catalog, @clients().union(others))
}

pub fn Draft.report(self, books: Ledger, cost: Cents, cpu_percent: Percent) -> Report {
  var bill = Billing.new(@catalog, @corrected)
  condition = measurements.find_month(books, @month).read(interval => {
    invariant bill.is_balanced()

    bill.add(interval)
  })

  (priced, tally) = bill.finish(cost, cpu_percent)
  for share in priced.shares { @catalog.check_name(share.campaign) }
  compared = Comparison {
    before: @latest?.compared.after else Charges {},
    after: Charges.of(priced, @catalog),
  }

  Report {
    month: @month,
    catalog: @catalog,
    corrected: @corrected,
    condition,
    tally,
    priced,
    edition: Edition { number: @number(), compared },
  }
}
