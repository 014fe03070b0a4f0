// Turns a month's samples into its statement. The claims here tie the charges to the measurements.
import ./accounts { Account, Piece, Resource, amount }
import ./campaigns { Catalog, overhead }
import ./corrections { Corrections }
import ./sample { Sample }
import ./split { Cents, Percent }
import ./statement { Statement, Tally }
import ./timeline { Timeline }

pub type Billing {
  spans: Timeline,
  tally: Tally,
  pub readonly samples: ProofOnly<List<Sample>> = proof_only([]),  // all that were added
  pub readonly pieces: ProofOnly<List<Piece>> = proof_only([]),    // those samples' pieces
}

// Whether all of the samples' use is accounted for. That may not be so after a failure, so callers
// have to prove that they don't carry on from one.
pub spec fn Billing.is_balanced(self) -> Bool {
  has_each_piece = every account: Account {
    account.is_total(@tally.total(account) + @spans.pending(account), @pieces)
  }

  has_each_sample = every resource: Resource {
    amount(@tally.machine, resource) == machine_use(@samples, resource)
      and accounts.in_pieces(@pieces, resource) == sampled_use(@samples, resource)
  }

  has_each_piece and has_each_sample
}

spec fn machine_use(samples: [Sample], resource: Resource) -> Int {
  samples.sum(interval => amount(interval.machine, resource))
}

spec fn sampled_use(samples: [Sample], resource: Resource) -> Int {
  samples.sum(interval => accounts.recorded_in(interval, resource))
}

pub fn Billing.new(catalog: Catalog, take corrected: Corrections) -> Billing {
  claim result.is_balanced() and result.samples.size == 0 and result.pieces.size == 0
  claim result.spans.catalog == catalog and result.spans.corrected == old corrected

  Billing { spans: Timeline.new(catalog, corrected), tally: Tally.new() }
}

// Two catalogs are equal if they have the same entries, in any order. They start the very same
// Billing, and its methods can read nothing else, so the same samples give the same statement.
pub proof fn order_of_clients_never_matters(a: Catalog, b: Catalog, corrected: Corrections) {
  require a == b
  claim identical(Billing.new(a, corrected), Billing.new(b, corrected))

  campaigns.order_is_forgotten(a, b)
}

pub fn Billing.add(edit self, interval: Sample) uses nothing {
  proved require @is_balanced()
  claim if succeeds { @is_balanced() and @samples == old @samples + [interval] }
  claim if succeeds {
    @pieces == old @pieces + @spans.pieces and @spans.is_itemized(interval)
  }

  @tally.add_sample(interval)
  @tally.add_spans(@spans.add(interval))
  @samples = proof_only(@samples + [interval])
  @pieces = proof_only(@pieces + @spans.pieces)
}

// Returns the statement, and the evidence behind it.
pub fn Billing.finish(self, cost: Cents, cpu_percent: Percent) -> (Statement, Tally) uses nothing {
  proved require @is_balanced()
  claim if succeeds {
    result.0.cost == cost and result.0.cpu_percent == cpu_percent
  }

  // A campaign is charged for its equal part of each piece that's assigned to it, and no other use.
  claim every resource: Resource {
    every campaign: Text {
      if succeeds and campaign != overhead {
        Account { resource, campaign }.is_total(result.0.use_of(campaign, resource), @pieces)
      }
    }
  }

  // The cost is divided by the machine's use, or by the sampled use if that came to more.
  claim every resource: Resource {
    if succeeds {
      amount(result.0.whole, resource)
        == max(machine_use(@samples, resource), sampled_use(@samples, resource))
    }
  }

  // The campaigns together are never charged for more use than was sampled.
  claim every resource: Resource {
    if succeeds {
      result.0.shares.sum(share => amount(share.used, resource)) <= sampled_use(@samples, resource)
    }
  }

  var tally = @tally
  tally.add_spans(@spans.finish())
  prove every resource: Resource {
    tally.total(Account { resource }) == sampled_use(@samples, resource)
  } by {
    accounts.whole_is_exact(resource, tally.total(Account { resource }), @pieces)
  }

  (tally.price(cost, cpu_percent), tally)
}
