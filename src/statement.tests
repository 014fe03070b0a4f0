import ./billing { Billing }
import ./corrections { Corrections }
import ./fixtures { minute, process, three_campaigns }
import ./sample { Context, Process, Reading }

fn statement_of(samples: [Sample], cost: Cents) -> Statement {
  var bill = Billing.new(three_campaigns(), Corrections.new())
  for interval in samples { bill.add(interval) }
  bill.finish(cost, 70).0
}

fn Statement.total_of(self, campaign: Str) -> Int {
  @shares.filter(share => share.campaign == campaign).sum(share => share.charge.total())
}

test "use without evidence, and the rest of the machine's, go to overhead" {
  priced = statement_of([minute(0, [process(2, Context { tag: "soda" }), process(3)])], 10_000)
  expect priced.shares.size == 1 and priced.total_of("soda") == 1000
  expect priced.overhead.charge.total() == 9000 and priced.overhead.used.cpu_micros == 54_000_000
}

test "campaigns don't pay more than the cost if the machine's total reads low" {
  interval = Sample { ..minute(0, [process(2, Context { tag: "soda" })]), machine: Usage {} }
  priced = statement_of([interval], 10_000)
  expect priced.total_of("soda") == 10_000 and priced.overhead.charge.total() == 0
}

test "totals that are too large are refused" {
  huge = Sample { ..minute(0, []), machine: Usage { cpu_micros: Int.max_value() } }
  expect statement_of([huge, huge], 1) fails usage.TooMuchUse {}
}

// The model works from the spec's words, one process and one interval at a time.
type Name = soda | boots | tea | other  // There's no campaign or project folder for `other`.

// A job's parent is the one before it, if it has one.
data Job { tag: Name?, files: List<Name>, folder: Name, has_parent: Bool, cpu: u8, memory: u8 }

fn campaigns_of(jobs: [Job], index: Int) -> Set<Name> {
  job = jobs[index]
  open = Set.of(job.files.filter(name => name != :other))
  if job.tag is some(name) { return Set.of([name]) }
  if not open.is_empty() { return open }
  if job.folder != :other { return Set.of([job.folder]) }
  if job.has_parent and index > 0 { campaigns_of(jobs, index - 1) } else { Set() }
}

// The amounts are multiples of 6, so that they can be shared exactly.
fn modeled_charge(rounds: [List<Job>], name: Name, pool: Int, amount: fn(Job) -> Int) -> Int {
  var own = 0, all = 0
  for jobs in rounds {
    for index, job in jobs {
      found = campaigns_of(jobs, index)
      if found.has(name) { own += amount(job) * 6 / found.size }
      all += amount(job) * 6
    }
  }

  if all == 0 { 0 } else { pool * own / all }
}

fn sample_of(number: Int, jobs: [Job]) -> Sample {
  var processes = List<Process>(), readings = List<Reading>()
  for index, job in jobs {
    context = Context {
      tag: job.tag.map(name => copy name.name),
      open_files: job.files.map(name => "/jobs/{name.name}/scene"),
      folder: "/jobs/{job.folder.name}",
    }

    processes.push(process(index + 10, context, if job.has_parent { index + 9 } else { 1 }))
    used = Usage { cpu_micros: Int(job.cpu) * 6, memory_kib_seconds: Int(job.memory) * 6 }
    readings.push(Reading { pid: index + 10, used })
  }

  Sample { ..minute(number, processes), machine: Usage {}, readings }
}

test "the charges match a plain model" (rounds: List<List<Job>>, cost: u32) {
  priced = statement_of(List.filled_by(rounds.size, i => sample_of(i, rounds[i])), cost)
  cpu_pool = Int(cost) * 70 / 100
  var left = Int(cost)
  for name in [Name.soda, :boots, :tea] {
    expected = modeled_charge(rounds, name, cpu_pool, job => job.cpu)
      + modeled_charge(rounds, name, cost - cpu_pool, job => job.memory)
    expect priced.total_of(name.name) == expected
    left -= expected
  }

  expect priced.overhead.charge.total() == left
}
