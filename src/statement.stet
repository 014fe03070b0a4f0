// Adds up a month's spans, and prices them.
import ./accounts { Account, Resource, amount }
import ./assignment { Basis }
import ./campaigns { overhead }
import ./sample { Sample }
import ./split { Cents, Charge, Percent }
import ./timeline { Span }
import ./usage { Usage }

// Why some use was assigned to a campaign. A statement has a row for each.
pub data Evidence { application: Text, basis: Basis, source: Text, shared_by: Int }

pub type Tally {
  pub readonly intervals: Int = 0,
  pub readonly measured: Duration = 0s,
  pub readonly machine: Usage = Usage {},
  sampled: Usage = Usage {},
  evidence: Map<Text, Map<Evidence, Usage>> = Map(),  // by campaign, or for overhead
}
  // However use is shared, the campaigns together are given no more than there was.
  claim every resource: Resource { all_given(@evidence, resource) <= amount(@sampled, resource) }

spec fn given(evidence: Map<Evidence, Usage>, resource: Resource) -> Int {
  claim result >= 0

  evidence.values().sum(used => amount(used, resource))
}

spec fn all_given(evidence: Map<Text, Map<Evidence, Usage>>, resource: Resource) -> Int {
  evidence.values().sum(its => given(its, resource))
}

pub spec fn Tally.total(self, account: Account) -> Int {
  campaign = account.campaign else return amount(@sampled, account.resource)
  given_to(@evidence, campaign, account.resource)
}

spec fn given_to(
  evidence: Map<Text, Map<Evidence, Usage>>,
  campaign: Str,
  resource: Resource,
) -> Int {
  if evidence.get(campaign) is some(its) { given(its, resource) } else { 0 }
}

pub fn Tally.new() -> Tally {
  claim result.machine == Usage {} and every account: Account { result.total(account) == 0 }

  Tally {}
}

pub fn Tally.add_sample(edit self, interval: Sample) {
  claim every account: Account { @total(account) == (old self).total(account) }
  claim every resource: Resource {
    if succeeds {
      amount(@machine, resource)
        == amount(old @machine, resource) + amount(interval.machine, resource)
    }
  }

  @intervals += 1
  @measured += Duration.from_ms(interval.elapsed_ms)
  @machine = @machine.plus(interval.machine)
}

pub fn Tally.add_spans(edit self, spans: [Span]) {
  claim @machine == old @machine
  claim every account: Account {
    if succeeds {
      @total(account) == (old self).total(account) + timeline.total_in(spans, account)
    }
  }

  for span in spans { @add_span(span) }
}

fn Tally.add_span(edit self, span: Span) {
  claim @machine == old @machine
  claim every account: Account {
    if succeeds {
      @total(account) == (old self).total(account) + account.part_of(span.assignment, span.used)
    }
  }

  spec before = @evidence
  @sampled = @sampled.plus(span.used)
  shared_by = span.assignment.stakes.size
  for index, stake in span.assignment.stakes {
    invariant every resource: Resource {
      all_given(@evidence, resource)
        == all_given(before, resource) + index * (amount(span.used, resource) / shared_by)
    }

    invariant every resource: Resource {
      every campaign: Text {
        given_to(@evidence, campaign, resource)
          == given_to(before, campaign, resource)
            + span.assignment.stakes[..index].count(earlier => earlier.campaign == campaign)
              * (amount(span.used, resource) / shared_by)
      }
    }

    evidence = Evidence {
      application: span.process.application,
      basis: span.assignment.basis,
      source: stake.source,
      shared_by,
    }

    edit used = @evidence.get_or_insert(stake.campaign, Map()).get_or_insert(evidence, Usage {})
    used = used.plus(span.used.divided(shared_by))
  }
}

// Returns the evidence behind a campaign's share, or overhead's, with the heaviest first.
pub fn Tally.evidence_for(self, campaign: Str) -> List<(Evidence, Usage)> {
  claim every resource: Resource {
    result.sum(row => amount(row.1, resource)) == given_to(@evidence, campaign, resource)
  }

  rows = @evidence.get(campaign) else return []
  rows.map((evidence, used) => (evidence, used)).sorted_by(((evidence, used)) => {
    (
      -used.cpu_micros,
      Int(evidence.basis),
      evidence.application[..],
      evidence.source[..],
      evidence.shared_by,
    )
  })
}

// Returns what the machine used beyond the sampled processes and their finished children. The two
// are measured in different ways, so the sampled use can be the greater, and then this is nothing.
pub fn Tally.unsampled(self) -> Usage { @machine.excess_over(@sampled) }

fn Tally.used_by(self, campaign: Str) -> Usage {
  claim every resource: Resource {
    if succeeds {
      amount(result, resource) == given_to(@evidence, campaign, resource)
    }
  }

  var total = Usage {}
  rows = @evidence_for(campaign)
  for index, (_, used) in rows {
    invariant every resource: Resource {
      amount(total, resource) == rows[..index].sum(row => amount(row.1, resource))
    }

    total = total.plus(used)
  }

  total
}

fn Tally.charged_campaigns(self) -> List<Text> {
  claim result.all_distinct(name => name)
  claim every name: Text {
    result.has(name) == (name != overhead and @evidence.has(name))
  }

  claim every resource: Resource {
    result.sum(name => given_to(@evidence, name, resource)) <= amount(@sampled, resource)
  }

  names = @evidence.keys().filter(name => name != overhead)
  prove every resource: Resource {
    names.sum(name => given_to(@evidence, name, resource)) <= all_given(@evidence, resource)
  }

  names.sorted()
}

pub data Share { campaign: Text, used: Usage, charge: Charge }

pub type Statement {
  pub readonly cost: Cents,
  pub readonly cpu_percent: Percent,
  pub readonly pools: Charge,
  pub readonly whole: Usage,
  pub readonly shares: List<Share>,
  pub readonly overhead: Share,
}
  // Campaign shares and overhead add up to the machine's cost.
  claim @shares.sum(share => share.charge.cpu + share.charge.memory)
      + @overhead.charge.cpu
      + @overhead.charge.memory
    == @cost

  // A campaign's charge follows from its own use and the machine's, and from nothing else.
  claim every share in @shares { split.is_fair(share.charge, @pools, share.used, @whole) }
  claim @pools.cpu + @pools.memory == @cost and split.is_share(@pools.cpu, @cost, @cpu_percent, 100)

  // No campaign has two shares, and whatever use no campaign has is overhead.
  claim @shares.all_distinct(share => share.campaign)
  claim every share in @shares { share.campaign != campaigns.overhead }
  claim every resource: Resource {
    @shares.sum(share => amount(share.used, resource)) + amount(@overhead.used, resource)
      == amount(@whole, resource)
  }

// The use that a campaign is charged for, which is none if it has no share.
pub spec fn Statement.use_of(self, campaign: Str, resource: Resource) -> Int {
  if @shares.first_where(share => share.campaign == campaign) is some(share) {
    amount(share.used, resource)
  } else {
    0
  }
}

pub fn Tally.price(self, cost: Cents, cpu_percent: Percent) -> Statement {
  claim if succeeds { result.cost == cost and result.cpu_percent == cpu_percent }
  claim every resource: Resource {
    if succeeds {
      amount(result.whole, resource)
        == max(amount(@machine, resource), @total(Account { resource }))
    }
  }

  claim every resource: Resource {
    every campaign: Text {
      if succeeds and campaign != overhead {
        result.use_of(campaign, resource) == @total(Account { resource, campaign })
      }
    }
  }

  claim every resource: Resource {
    if succeeds {
      result.shares.sum(share => amount(share.used, resource)) <= @total(Account { resource })
    }
  }

  names = @charged_campaigns()
  uses = names.map(name => @used_by(name))
  prove every resource: Resource {
    uses.sum(used => amount(used, resource))
      == names.sum(name => given_to(@evidence, name, resource))
  }

  prove uses.sum(used => used.cpu_micros) == uses.sum(used => amount(used, :cpu))
  prove uses.sum(used => used.memory_kib_seconds) == uses.sum(used => amount(used, :memory))

  var assigned = Usage {}
  for index, used in uses {
    invariant every resource: Resource {
      amount(assigned, resource) == uses[..index].sum(earlier => amount(earlier, resource))
    }

    assigned = assigned.plus(used)
  }

  whole = @sampled.plus(@unsampled())
  pools = split.pools(cost, cpu_percent)
  divided = split.split(pools, uses, whole)
  Statement {
    cost,
    cpu_percent,
    pools,
    whole,
    shares: List.filled_by(names.size, i => {
      Share { campaign: names[i], used: uses[i], charge: divided.charges[i] }
    }),
    overhead: Share {
      campaign: overhead,
      used: whole.excess_over(assigned),
      charge: divided.overhead,
    },
  }
}
