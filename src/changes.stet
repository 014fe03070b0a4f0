// Compares what two statements of a month charge, to find each client's debit or credit.
import ./campaigns { Catalog }
import ./split { Cents }
import ./statement { Statement }

// What a client is charged for one campaign.
pub data Item { client: Text, campaign: Text, amount: Cents }

// All that a statement charges. The default is nothing, which the first revision is compared with.
pub data Charges { items: List<Item> = [], overhead: Cents = 0 }

pub spec fn Charges.total(self) -> Int { @items.sum(item => item.amount) + @overhead }

pub spec fn Charges.owed_by(self, client: Str) -> Int {
  @items.sum(item => if item.client == client { item.amount } else { 0 })
}

pub fn Charges.of(priced: Statement, catalog: Catalog) -> Charges {
  claim result.total() == priced.cost

  // Each share is charged to its campaign's client.
  claim result.items.size == priced.shares.size and every i, share in priced.shares {
    result.items[i].campaign == share.campaign
      and catalog.clients.get(share.campaign) == result.items[i].client
      and result.items[i].amount == share.charge.cpu + share.charge.memory
  }

  items = priced.shares.map(share => Item {
    client: catalog.clients.get(share.campaign) else panic("its campaigns are all in its catalog"),
    campaign: share.campaign,
    amount: share.charge.total(),
  })

  Charges { items, overhead: priced.overhead.charge.total() }
}

pub data Change { before: Cents = 0, after: Cents = 0 }

pub fn Change.debit(self) -> Cents { max(@after - @before, 0) }
pub fn Change.credit(self) -> Cents { max(@before - @after, 0) }

pub fn Change.columns(self) -> List<Int> {
  // A rise is a debit, a fall is a credit, and the other is nothing.
  claim result is [before, after, debit, credit]
    and before == @before
    and after == @after
    and debit - credit == after - before
    and min(debit, credit) == 0

  [@before, @after, @debit(), @credit()]
}

// The campaign is empty in a row for all of a client's campaigns.
pub data Row { client: Text, campaign: Text, change: Change }

// The debits less the credits in these rows.
spec fn net(rows: [Row]) -> Int { rows.sum(row => row.change.after - row.change.before) }

spec fn net_for(client: Str, rows: [Row]) -> Int {
  rows.sum(row => if row.client == client { row.change.after - row.change.before } else { 0 })
}

pub data Comparison { before: Charges, after: Charges }

pub spec fn Comparison.rise_for(self, client: Str) -> Int {
  @after.owed_by(client) - @before.owed_by(client)
}

// Whether the rows settle each client's change, and with overhead's, the change in the whole.
spec fn Comparison.is_settled_by(self, rows: [Row]) -> Bool {
  net(rows) + @after.overhead - @before.overhead == @after.total() - @before.total()
    and every client: Text { net_for(client, rows) == @rise_for(client) }
}

// Returns a row for each client and campaign that has a share in either, sorted in that order.
pub fn Comparison.by_campaign(self) -> List<Row> {
  claim @is_settled_by(result)

  earlier = @before.items.map(item => {
    Row { client: item.client, campaign: item.campaign, change: Change { before: item.amount } }
  })

  later = @after.items.map(item => {
    Row { client: item.client, campaign: item.campaign, change: Change { after: item.amount } }
  })

  merged(earlier + later)
}

// Returns a row for each client that has a share in either, sorted by name.
pub fn Comparison.by_client(self) -> List<Row> {
  claim @is_settled_by(result)

  merged(@by_campaign().map(row => Row { ..row, campaign: "" }))
}

pub fn Comparison.for_client(self, client: Str) -> Change {
  claim result.before == @before.owed_by(client) and result.after == @after.owed_by(client)

  Change { before: @before.charged_to(client), after: @after.charged_to(client) }
}

pub fn Comparison.for_overhead(self) -> Change {
  claim result.before == @before.overhead and result.after == @after.overhead

  Change { before: @before.overhead, after: @after.overhead }
}

fn Charges.charged_to(self, client: Str) -> Int {
  @items.sum(item => if item.client == client { item.amount } else { 0 })
}

// Adds up the rows that have the same client and campaign, and sorts them.
fn merged(rows: [Row]) -> List<Row> {
  claim net(result) == net(rows)
  claim every client: Text { net_for(client, result) == net_for(client, rows) }

  sorted = rows.sorted_by(row => (row.client[..], row.campaign[..]))
  var sums = List<Row>()
  for index, row in sorted {
    invariant net(sums) == net(sorted[..index])
    invariant every client: Text { net_for(client, sums) == net_for(client, sorted[..index]) }

    if edit sums.last() is some(sum) and sum.client == row.client and sum.campaign == row.campaign {
      sum.change.before += row.change.before
      sum.change.after += row.change.after
    } else {
      sums.push(row)
    }
  }

  sums
}
