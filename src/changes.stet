// Compares what two statements of a month charge, to find each client's debit or credit.
import ./campaigns { Catalog }
import ./split { Cents }
import ./statement { Statement }

// What a client is charged for one campaign.
pub data Item { client: Text, campaign: Text, amount: Cents }

// All that a statement charges. The default is nothing, which the first revision is compared with.
pub data Charges { items: List<Item> = [], overhead: Cents = 0 }

pub fn Charges.of(priced: Statement, catalog: Catalog) -> Charges {
  items = priced.shares.map(share => Item {
    client: catalog.clients.get(share.campaign) else panic("its campaigns are all in its catalog"),
    campaign: share.campaign,
    amount: share.charge.total(),
  })

  Charges { items, overhead: priced.overhead.charge.total() }
}

pub data Change { before: Cents = 0, after: Cents = 0 }

pub fn Change.debit(self) -> Cents { max(@after - @before, 0) }
pub fn Change.credit(self) -> Cents { max(@before - @after, 0) }
pub fn Change.columns(self) -> List<Int> { [@before, @after, @debit(), @credit()] }

// The campaign is empty in a row for all of a client's campaigns.
pub data Row { client: Text, campaign: Text, change: Change }

pub data Comparison { before: Charges, after: Charges }

// Returns a row for each client and campaign that has a share in either, sorted in that order.
pub fn Comparison.by_campaign(self) -> List<Row> {
  earlier = @before.items.map(item => {
    Row { client: item.client, campaign: item.campaign, change: Change { before: item.amount } }
  })

  later = @after.items.map(item => {
    Row { client: item.client, campaign: item.campaign, change: Change { after: item.amount } }
  })

  merged(earlier + later)
}

// Returns a row for each client that has a share in either, sorted by name.
pub fn Comparison.by_client(self) -> List<Row> {
  merged(@by_campaign().map(row => Row { ..row, campaign: "" }))
}

pub fn Comparison.for_client(self, client: Str) -> Change {
  Change { before: @before.charged_to(client), after: @after.charged_to(client) }
}

pub fn Comparison.for_overhead(self) -> Change {
  Change { before: @before.overhead, after: @after.overhead }
}

fn Charges.charged_to(self, client: Str) -> Int {
  @items.sum(item => if item.client == client { item.amount } else { 0 })
}

// Adds up the rows that have the same client and campaign, and sorts them.
fn merged(rows: [Row]) -> List<Row> {
  var sums = List<Row>()
  for row in rows.sorted_by(row => (row.client[..], row.campaign[..])) {
    if edit sums.last() is some(sum) and sum.client == row.client and sum.campaign == row.campaign {
      sum.change.before += row.change.before
      sum.change.after += row.change.after
    } else {
      sums.push(row)
    }
  }

  sums
}
