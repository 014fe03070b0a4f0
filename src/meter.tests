import tasks
import ./corrections { Correction, Corrections, Note, Scope }
import ./fixtures { three_campaigns }
import ./procfs { Machine, Status }
import ./sample { Context }
import ./snapshot { Observed, Sampled }
import ./timeline { Span, Timeline }

fn job(
  pid: Int,
  parent: Int,
  own: Quantity,
  reaped: Quantity = 0,
  started: Quantity = 0,
) -> Observed {
  Observed {
    status: Status { pid, started, parent, name: "job", own_ticks: own, reaped_ticks: reaped },
    sampled: Sampled { application: "job", memory_kib: 100 },
  }
}

// Takes a snapshot 10 seconds after the last. `round` counts them from 1.
fn snapshot_of(round: Quantity, processes: [Observed]) -> Snapshot {
  _ = tasks.sleep(10s)
  Snapshot {
    at: Clock.now(),
    awake: Clock.monotonic(),
    machine: Machine { uptime_ticks: round * 1000, busy_ticks: round * 500, used_kib: 400 },
    processes: Map.of(processes, observed => (observed.status.pid, observed)),
  }
}

fn samples_of(rounds: [List<Observed>]) -> List<Sample> {
  var meter = Meter.new(snapshot_of(1, rounds[0]))
  List.filled_by(rounds.size - 1, i => meter.advance(snapshot_of(i + 2, rounds[i + 1])))
}

// Returns the pids and ticks that are recorded for each interval between these snapshots.
fn ticks_in(rounds: [List<Observed>]) -> List<List<(Int, Int)>> {
  samples_of(rounds).map(interval => {
    interval.readings.map(reading => (reading.pid, reading.used.cpu_micros / 10_000)).sorted()
  })
}

// Returns each interval's totals for finished children, with the pids of those that were seen.
fn finished_in(rounds: [List<Observed>]) -> List<Text> {
  samples_of(rounds).map(interval => {
    interval.finished
      .map(total => {
        "{total.cpu_micros / 10_000} under {total.parent} {total.seen.map(child => child.pid).sorted()}"
      })
      .join(", ")
  })
}

test "only the interval's own use is recorded, and memory only since a process began" {
  var meter = Meter.new(snapshot_of(1, [job(2, 1, 5000)]))
  interval = meter.advance(snapshot_of(2, [job(2, 1, 5030), job(3, 1, 7, started: 1800)]))
  expect interval.elapsed_ms == 10_000
  expect interval.machine == Usage { cpu_micros: 5_000_000, memory_kib_seconds: 4000 }
  expect interval.readings == [
    Reading { pid: 2, used: Usage { cpu_micros: 300_000, memory_kib_seconds: 1000 } },
    Reading { pid: 3, used: Usage { cpu_micros: 70_000, memory_kib_seconds: 200 } },
  ]
}

test "a new process with an old pid starts from nothing" {
  expect ticks_in([[job(2, 1, 50)], [job(2, 1, 60, started: 1500)]]) == [[(2, 60)]]
}

test "an old process that comes into view isn't charged for its past" {
  expect ticks_in([[], [job(2, 1, 9000)], [job(2, 1, 9005)]]) == [[(2, 0)], [(2, 5)]]
  expect ticks_in([[Observed { ..job(2, 1, 9000), sampled: none }], [job(2, 1, 9005)]])
    == [[(2, 5)]]
}

test "a child that was never seen is listed under its parent, apart from the parent's own time" {
  rounds: List<List<Observed>> = [[job(2, 1, 0)], [job(2, 1, 1, reaped: 40)]]
  expect ticks_in(rounds) == [[(2, 1)]] and finished_in(rounds) == ["40 under 2 []"]
}

test "a busy child's last moments aren't put down to it, its idle wrapper or its parent" {
  rounds: List<List<Observed>> = [
    [job(2, 1, 0), job(3, 2, 1), job(4, 3, 100)],
    [job(2, 1, 0), job(3, 2, 1), job(4, 3, 900)],
    [job(2, 1, 0, reaped: 951)],
  ]
  expect ticks_in(rounds)[1] == [(2, 0), (3, 0), (4, 0)]
  expect finished_in(rounds) == ["", "50 under 2 [3, 4]"]
}

test "a descendant is listed only in the total that it went into" {
  expect finished_in([
    [job(2, 1, 0), job(3, 2, 0), job(4, 3, 10), job(5, 1, 10)],
    [job(2, 1, 0, reaped: 7), job(3, 2, 0, reaped: 15)],
    [job(2, 1, 0, reaped: 9), job(3, 2, 0, reaped: 15)],
  ]) == ["7 under 2 [], 5 under 3 [4]", "2 under 2 []"]
}

test "a child is listed even if another process already has its pid" {
  rounds: List<List<Observed>> = [
    [job(2, 1, 0), job(3, 2, 10)],
    [job(2, 1, 0, reaped: 15), job(3, 2, 1, started: 1500)],
  ]
  expect ticks_in(rounds) == [[(2, 0), (3, 1)]] and finished_in(rounds) == ["5 under 2 [3]"]
  expect samples_of(rounds)[0].finished[0].seen[0].started == 0
}

test "a child that's reaped just after its parent was read is counted once, and listed" {
  rounds: List<List<Observed>> = [
    [job(2, 1, 0), job(3, 2, 900)],
    [job(2, 1, 0)],
    [job(2, 1, 0, reaped: 905)],
  ]
  expect ticks_in(rounds) == [[(2, 0), (3, 0)], [(2, 0)]]
  expect finished_in(rounds) == ["", "5 under 2 [3]"]
}

test "a child that ends during a snapshot is listed again, even if others' time hid its absence" {
  var meter = Meter.new(snapshot_of(1, [job(2, 1, 0), job(3, 2, 10)]))
  _ = meter.advance(Snapshot {
    ..snapshot_of(2, [job(2, 1, 0, reaped: 40)]),
    vanished: Set.of([3]),
  })

  expect meter.advance(snapshot_of(3, [job(2, 1, 0, reaped: 940)])).finished[0].seen[0].pid == 3
  expect meter.advance(snapshot_of(4, [job(2, 1, 0, reaped: 950)])).finished[0].seen == []
}

test "a child that's reaped late is still listed if its parent then ends too" {
  expect finished_in([
    [job(2, 1, 0), job(3, 2, 0), job(4, 3, 900)],
    [job(2, 1, 0), job(3, 2, 0)],
    [job(2, 1, 0, reaped: 905)],
  ]) == ["", "5 under 2 [3, 4]"]
}

test "a child that's never reaped doesn't hide later ones" {
  expect finished_in([
    [job(2, 1, 0), job(3, 2, 900)],
    [job(2, 1, 0)],
    [job(2, 1, 0)],
    [job(2, 1, 0, reaped: 5)],
  ])[2] == "5 under 2 []"
}

test "an orphan that a more distant ancestor collected isn't counted again there" {
  rounds: List<List<Observed>> = [
    [job(2, 1, 0), job(3, 2, 0), job(4, 3, 1), job(5, 4, 900)],
    [job(2, 1, 0, reaped: 905), job(3, 2, 0, reaped: 1)],
    [job(2, 1, 0, reaped: 905), job(3, 2, 0, reaped: 8)],
  ]
  expect finished_in(rounds) == ["5 under 2 [3, 4, 5]", "7 under 3 []"]
}

test "an orphan of a zombie isn't counted again either" {
  zombie = Observed { ..job(3, 2, 1), status: Status { ..job(3, 2, 1).status, is_zombie: true } }
  expect finished_in([
    [job(2, 1, 0), job(3, 2, 1), job(4, 3, 900)],
    [job(2, 1, 0, reaped: 905), zombie],
  ]) == ["5 under 2 [3, 4]"]
}

test "a total is left alone if it's too small to have an orphan in it, or there was no orphan" {
  (parent, reaped) = each((4, 899), (3, 905))
  expect finished_in([
    [job(2, 1, 0), job(3, 2, 0), job(4, 3, 0), job(5, parent, 900)],
    [job(2, 1, 0, reaped), job(3, 2, 0)],
  ]) == ["{reaped} under 2 []"]
}

test "a circle of parents doesn't hang the meter" {
  expect ticks_in([[job(2, 3, 5), job(3, 2, 5)], []]) == [[]]
}

// A model of the kernel. Each number picks one of the living processes.
type Step = fork(u8, Tag) | work(u8, ticks: u8) | end(u8) | look | look_during_end(u8)

table Tag  | text: Str?   | campaigns: List<Text> {
  untagged | none         | []
  soda     | "soda"       | ["soda"]
  boots    | "boots"      | ["boots"]
  both     | "soda,boots" | ["boots", "soda"]
  mistaken | "tea"        | ["soda"]  // It's corrected.
}

// What only the kernel could know about a process.
data Account {
  parent: Int,
  campaigns: List<Text>,
  worked: Int = 0,
  seen_ticks: Int? = none,       // its own, when a sample last saw it
  unseen_ticks: Int = 0,         // its finished children's, since the last sample
  ended: List<List<Text>> = [],  // the campaigns of those of them that a sample saw
}

type Kernel {
  living: List<Observed> = [],
  accounts: Map<Int, Account> = Map(),
  round: Quantity = 0,
  owed: Map<Text, Int> = Map(),  // by campaign, in microseconds
}

fn Kernel.new(tag: Tag) -> Kernel {
  var kernel = Kernel {}
  kernel.fork(1, tag)
  kernel
}

fn Kernel.index(self, choice: u8) -> Int { Int(choice) % @living.size }

fn Kernel.worked(self) -> Int { @accounts.values().sum(account => account.worked) }

fn Kernel.fork(edit self, parent: Int, tag: Tag) {
  pid = @accounts.size + 2
  context = Context { tag: tag.text }
  status = job(pid, parent, 0, started: @round * 1000 + 1).status
  @living.push(Observed { status, sampled: Sampled { application: "job", context } })
  inherited: List<Text> = @accounts.get(parent)?.campaigns else ["overhead"]
  @accounts[pid] = Account {
    parent,
    campaigns: if tag == :untagged { inherited } else { tag.campaigns },
  }
}

// Ends a process after its descendants, unless it's the first one.
fn Kernel.end(edit self, pid: Int) {
  if pid == 2 { return }
  while @living.first_where(other => other.status.parent == pid)?.status.pid is some(child) {
    @end(child)
  }

  ended =
    @living.remove(@living.find_where(other => other.status.pid == pid) else panic("it lives"))
  edit parent = @living.first_where(other => other.status.pid == ended.status.parent)
    else panic("children end first")
  parent.status.reaped_ticks += ended.status.own_ticks + ended.status.reaped_ticks

  account = copy @accounts[pid]
  edit above = @accounts[ended.status.parent]
  above.unseen_ticks += account.unseen_ticks + ended.status.own_ticks - (account.seen_ticks else 0)
  above.ended.extend(account.ended)
  if account.seen_ticks is not none { above.ended.push(account.campaigns) }
}

fn charge(edit totals: Map<Text, Int>, campaigns: [Text], micros: Int) {
  if micros == 0 { return }
  for campaign in campaigns { totals.get_or_insert(campaign, 0) += micros / campaigns.size }
}

// Shows these processes to the meter, and notes what's owed for them by the owner's rule.
fn Kernel.show(edit self, processes: [Observed]) -> Snapshot {
  for Observed { status, .. } in processes {
    Account { campaigns, seen_ticks, unseen_ticks, ended, .. } = copy @accounts[status.pid]
    charge(edit @owed, campaigns, (status.own_ticks - (seen_ticks else 0)) * 10_000)
    payers: List<Text> = if ended.all(other => other == campaigns) {
      campaigns
    } else {
      ["overhead"]
    }

    charge(edit @owed, payers, unseen_ticks * 10_000)
    @accounts[status.pid] = Account {
      ..@accounts[status.pid],
      seen_ticks: status.own_ticks,
      unseen_ticks: 0,
      ended: [],
    }
  }

  @round += 1
  snapshot_of(@round, processes)
}

// Returns a snapshot if the step takes one.
fn Kernel.step(edit self, step: Step) -> Snapshot? {
  match step {
    :fork(choice, tag) => @fork(@living[@index(choice)].status.pid, tag)
    :work(choice, ticks) => {
      @living[@index(choice)].status.own_ticks += ticks
      @accounts[@living[@index(choice)].status.pid].worked += ticks
    }
    :end(choice) => @end(@living[@index(choice)].status.pid)
    :look => return @show(@living)
    :look_during_end(choice) => {
      before = copy @living
      pid = @living[@index(choice)].status.pid
      @end(pid)
      read_first = before.filter(was => @living.any(other => other.status.pid == was.status.pid))
      return Snapshot { ..@show(read_first), vanished: Set.of([pid]) }
    }
  }

  none
}

// Meters these steps, and returns the microseconds that each campaign is charged.
fn Kernel.run(edit self, steps: List<Step>) -> Map<Text, Int> {
  var corrected = Corrections.new()
  made = Note { at: Moment.epoch(), reason: "a slip" }
  _ = corrected.add(Correction { scope: Scope { tag: "tea" }, campaigns: ["soda"], made })

  var meter = Meter.new(@show(@living)), spans = Timeline.new(three_campaigns(), corrected)
  var ended = List<Span>()
  for step in steps + [Step.look] {
    interval = meter.advance(@step(step) else continue)
    expect Set.of(interval.readings.map(reading => reading.pid)).size == interval.readings.size
    ended.append(spans.add(interval))
    expect (ended + spans.finish()).sum(span => span.used.cpu_micros) <= @worked() * 10_000
  }

  var charged = Map<Text, Int>()
  for span in ended + spans.finish() {
    charge(edit charged, span.assignment.stakes.map(stake => stake.campaign), span.used.cpu_micros)
  }

  charged
}

test "each tick of a family of processes is recorded exactly once" (first: Tag, steps: List<Step>) {
  var kernel = Kernel.new(first)
  charged = kernel.run(steps)
  expect charged.values().sum() == kernel.worked() * 10_000
}

test "each campaign is charged just what the evidence gives it" (first: Tag, steps: List<Step>) {
  var kernel = Kernel.new(first)

  // When a child ends during a snapshot, the rule doesn't say which interval that's in.
  charged =
    kernel.run(steps.map(step => if step is :look_during_end(_) { Step.look } else { step }))
  expect charged == kernel.owed
}

// Returns the most that each campaign could fairly be charged. The only evidence for a job that no
// sample saw is its nearest ancestor's that one did.
fn Kernel.evidenced(self) -> Map<Text, Int> {
  var totals = Map<Text, Int>()
  for pid, account in @accounts {
    var witness = pid
    while @accounts[witness].seen_ticks is none { witness = @accounts[witness].parent }
    charge(edit totals, @accounts[witness].campaigns, account.worked * 10_000)
  }

  totals
}

test "no client pays for another's job, whenever it ends" (first: Tag, steps: List<Step>) {
  var kernel = Kernel.new(first)
  charged = kernel.run(steps)
  for campaign in ["soda", "boots"] {
    expect (charged.get(campaign) else 0) <= (kernel.evidenced().get(campaign) else 0)
  }
}

// Ends a process before its children. The first process adopts them, as a supervisor can.
fn Kernel.kill(edit self, pid: Int) {
  for edit other in @living {
    if other.status.parent == pid { other.status.parent = 2 }
  }

  @end(pid)
}

// An interval in which each process works, and then some end, before or after their children.
data Turmoil { forks: List<u8>, ticks: u8, endings: List<(u8, Bool)> }

test "each tick is recorded exactly once, whoever collects the orphans" (intervals: List<Turmoil>) {
  var kernel = Kernel.new(:untagged), recorded = 0
  var meter = Meter.new(kernel.show(kernel.living))
  for Turmoil { forks, ticks, endings } in intervals {
    for index in 0..kernel.living.size { _ = kernel.step(:work(u8.wrap(index), ticks)) }
    for (choice, is_killed) in endings {
      pid = kernel.living[kernel.index(choice)].status.pid
      if is_killed { kernel.kill(pid) } else { kernel.end(pid) }
    }

    // Counting from the youngest makes long lines of descent.
    for choice in forks {
      kernel.fork(
        kernel.living[kernel.living.size - 1 - kernel.index(choice)].status.pid,
        :untagged,
      )
    }

    interval = meter.advance(kernel.show(kernel.living))
    recorded += interval.readings.sum(reading => reading.used.cpu_micros)
    recorded += interval.finished.sum(children => children.cpu_micros)
    expect recorded == kernel.worked() * 10_000
  }
}
