// Takes generated months through the journal, the statement and the evidence, and compares them
// with a model that's written from README.md and shares no code with them.
import csv
import time
import ./changes { Charges, Comparison }
import ./corrections { Correction, Note, Period, Scope }
import ./evidence
import ./fixtures { minute, three_campaigns }
import ./journal
import ./measurements { Condition }
import ./names { Names }
import ./printed_statement { cents_in, row_in }
import ./sample { Context, FinishedChildren, Process, Reading }
import ./statement_text { Edition, Report }
import ./usage { Usage }

table Tag  | text: Str?     | payers: List<Text> {
  untagged | none           | []
  soda     | "soda"         | ["soda"]
  both     | "soda, boots," | ["boots", "soda"]
  partly   | "tea,x,y,tea"  | ["tea", "overhead", "overhead"]
}

table Place | path: Str          | owner: Str? {
  elsewhere | "/jobs/sodas/a"    | none
  soda      | "/jobs/soda/a"     | "soda"
  nested    | "/jobs/soda/tea/a" | "tea"
  boots     | "/jobs/boots"      | "boots"
}

type Pid = Int where 2 <= it <= 5
data Evidence { tag: Tag, files: List<Place>, folder: Place }
type Target = boots | tea | overhead
type Pick = process | tag | application
type Extent = always | until_now | from_now

// Each step is followed by a sample.
type Step =
  | start(Pid, parent: Pid, Evidence)
  | change(Pid, Evidence)
  | end(Pid, unseen: u8)
  | correct(Pid, Pick, Extent, Target, is_withdrawn: Bool)
  | pause

data Job { pid: Pid, started: Int, parent: Pid, shows: Evidence }
data Fix { job: Job, pick: Pick, extent: Extent, made_in: Int, to: Target, is_withdrawn: Bool }

// `ended` is a job whose parent collected it, and the time that no sample saw.
data Round { number: Int, jobs: List<Job>, ended: (Job, Int)? }

data Month { rounds: List<Round> = [], fixes: List<Fix> = [] }

fn Month.of(steps: [Step]) -> Month {
  var month = Month {}, jobs = Map<Int, Job>()
  for number, step in steps {
    var ended: (Job, Int)? = none
    match step {
      :start(pid, parent, shows) => jobs[pid] = Job { pid, started: number, parent, shows }
      :change(pid, shows) => if edit jobs.get(pid) is some(job) { job.shows = shows }
      :end(pid, unseen) => if jobs.swap_remove(pid) is some(job) and jobs.has(job.parent) {
        ended = (job, Int(unseen) * 6)
      }
      :correct(pid, pick, extent, to, is_withdrawn) => if jobs.get(pid) is some(job) {
        month.fixes.push(Fix { job, pick, extent, made_in: number, to, is_withdrawn })
      }
      :pause => continue
    }

    month.rounds.push(Round { number, jobs: jobs.values(), ended })
  }

  month
}

fn Job.application(self) -> Text {
  if @pid % 2 == 0 { "blender" } else { "ffmpeg" }
}

// The amounts are multiples of 6, so that they can be shared exactly.
fn Job.used(self, round: Round) -> Usage {
  Usage { cpu_micros: 6 * @pid * (round.number + 1), memory_kib_seconds: 6 * (@pid + round.number) }
}

fn Fix.covers(self, job: Job, round: Round) -> Bool {
  is_picked = match @pick {
    :process => job.started == @job.started
    :tag => @job.shows.tag == :untagged or job.shows.tag == @job.shows.tag
    :application => job.application() == @job.application()
  }

  is_in_period = match @extent {
    :always => true
    :until_now => round.number < @made_in
    :from_now => round.number >= @made_in
  }

  is_picked and is_in_period and not @is_withdrawn
}

fn Month.own_payers(self, job: Job, round: Round) -> List<Text>? {
  if @fixes.last_where(fix => fix.covers(job, round)) is some(fix) { return [fix.to.name] }
  if job.shows.tag != :untagged { return job.shows.tag.payers }
  open = Set.of(job.shows.files.filter_map(place => copy try place.owner))
  if not open.is_empty() { return open.keys() }
  [try job.shows.folder.owner]
}

fn Month.payers(self, job: Job, round: Round) -> List<Text> {
  if @own_payers(job, round) is some(found) { return found }
  parent = round.jobs.first_where(other => other.pid == job.parent and other.started < job.started)
  @payers(parent else return ["overhead"], round)
}

fn share_out(edit owed: Map<Text, Usage>, payers: [Text], used: Usage) {
  for payer in payers {
    edit total = owed.get_or_insert(payer, Usage {})
    total.cpu_micros += used.cpu_micros / payers.size
    total.memory_kib_seconds += used.memory_kib_seconds / payers.size
  }
}

fn Month.owed(self) -> Map<Text, Usage> {
  var owed = Map<Text, Usage>()
  for round in @rounds {
    for job in round.jobs { share_out(edit owed, @payers(job, round), job.used(round)) }
    (child, cpu_micros) = round.ended else continue
    parent = round.jobs.first_where(job => job.pid == child.parent) else panic("it collected one")
    theirs = @payers(parent, round)
    follows = Set.of(@own_payers(child, round) else theirs) == Set.of(theirs)
    payers: List<Text> = if follows { theirs } else { ["overhead"] }
    share_out(edit owed, payers, Usage { cpu_micros })
  }

  owed
}

// The rest puts a month in the program's terms.
fn Job.described(self) -> Process {
  open_files = @shows.files.map(place => copy place.path)
  Process {
    pid: @pid,
    started: @started,
    parent: @parent,
    name: "job",
    application: @application(),
    context: Context { tag: @shows.tag.text, open_files, folder: @shows.folder.path },
  }
}

fn Round.sample(self) -> Sample {
  var finished = List<FinishedChildren>()
  if @ended is some((child, cpu_micros)) {
    finished.push(FinishedChildren { parent: child.parent, cpu_micros, seen: [child.described()] })
  }

  Sample {
    ..minute(@number, @jobs.map(job => job.described())),
    machine: Usage { cpu_micros: 500, memory_kib_seconds: 500 },
    readings: @jobs.map(job => Reading { pid: job.pid, used: job.used(self) }),
    finished,
  }
}

// Returns the samples as they come back from the journal, without the processes that are unchanged.
fn Month.samples(self) -> List<Sample> {
  var writer = journal.Writer.new()
  var reader = journal.Reader.new(time.date(Moment.epoch()).year_month())
  var samples = List<Sample>()
  contents = @rounds.map(round => writer.line(round.sample())).join("")
  expect reader.read(contents, interval => samples.push(interval)) == 0
  samples
}

fn Month.corrections(self) -> Corrections {
  var corrected = Corrections.new()
  made = Note { at: Moment.epoch(), reason: "asked" }
  for fix in @fixes {
    now = Moment.epoch() + 1m * fix.made_in
    period = match fix.extent {
      :always => Period {}
      :until_now => Period { until: now }
      :from_now => Period { from: now }
    }

    scope = match fix.pick {
      :process => Scope { process: "{fix.job.pid}@{fix.job.started}", period }
      :tag => Scope { tag: fix.job.shows.tag.text, period }
      :application => Scope { application: fix.job.application(), period }
    }

    number = corrected.add(Correction { scope, campaigns: [fix.to.name], made })
    if fix.is_withdrawn { corrected.withdraw(number, made) }
  }

  corrected
}

fn nested_campaigns() -> Catalog {
  var catalog = three_campaigns()
  catalog.add_folder("tea", "/jobs/soda/tea")
  catalog
}

fn Month.report(self, cost: Cents) -> Report {
  var bill = Billing.new(nested_campaigns(), @corrections())
  for interval in @samples() { bill.add(interval) }
  (priced, tally) = bill.finish(cost, 70)
  compared = Comparison { before: Charges {}, after: Charges.of(priced, nested_campaigns()) }
  Report {
    month: time.date(Moment.epoch()).year_month(),
    catalog: nested_campaigns(),
    corrected: @corrections(),
    condition: Condition { sha256: "", damaged_lines: Map() },
    tally,
    priced,
    edition: Edition { number: 1, compared },
  }
}

fn Report.sent_to(self, client: Str) -> Text {
  @for_client(client, Names.new(@catalog, Set.of(@catalog.clients.values())))
}

// Returns a row's cents for the processor, for memory and in all.
fn printed_charge(statement: Str, label: Str) -> List<Int> {
  row = row_in(statement, label) else return [0, 0, 0]
  [row.processor, row.memory, row.total].map(amount => cents_in(amount))
}

test "the printed charges match a plain model" (steps: List<Step>, cost: u32) {
  month = Month.of(steps)
  owed = month.owed()
  machine = max(500 * month.rounds.size, 1)  // An empty month charges no campaign.
  all_cpu = max(owed.values().sum(used => used.cpu_micros), machine)
  all_memory = max(owed.values().sum(used => used.memory_kib_seconds), machine)
  cpu_pool = Int(cost) * 70 / 100
  memory_pool = cost - cpu_pool

  printed = month.report(cost).in_full()
  var cpu_left = cpu_pool, memory_left = memory_pool
  for campaign in ["soda", "boots", "tea"] {
    used = owed.get(campaign) else Usage {}
    cpu = cpu_pool * used.cpu_micros / all_cpu
    memory = memory_pool * used.memory_kib_seconds / all_memory
    expect printed_charge(printed, campaign) == [cpu, memory, cpu + memory]
    cpu_left -= cpu
    memory_left -= memory
  }

  expect printed_charge(printed, "overhead") == [cpu_left, memory_left, cpu_left + memory_left]
  expect printed_charge(printed, "Total") == [cpu_pool, memory_pool, cost]
}

test "a client's statement adds up its own charges, and names nobody else" (
  steps: List<Step>,
  cost: u32,
) {
  report = Month.of(steps).report(cost)
  (full, fizz) = (report.in_full(), report.sent_to("Fizz"))
  (soda, tea) = (printed_charge(full, "soda"), printed_charge(full, "tea"))
  expect printed_charge(fizz, "soda") == soda and printed_charge(fizz, "tea") == tea
  expect printed_charge(fizz, "Total") == List.filled_by(3, i => soda[i] + tea[i])
  expect not fizz.contains("boots") and not fizz.contains("Stride")
  expect not ["soda", "tea", "Fizz"].any(name => report.sent_to("Stride").contains(name))
}

// Returns each number that follows a #.
fn numbers_in(text: Str) -> List<Int> {
  text.split('#').list()[1..].map(rest => {
    rest[..rest.skip(0, digits)].to_int() else panic("each # has a number")
  })
}

const digits = ascii_set("0123456789")

test "a client is told of just its own corrections, which include all that its evidence cites" (
  steps: List<Step>,
) {
  month = Month.of(steps)
  (client, target) = each(("Fizz", Target.tea), ("Stride", Target.boots))
  printed = month.report(100).sent_to(client)
  (above, section) = printed.cut_text("\n\nCorrections\n")
  listed = numbers_in(section else "")
  var expected = List<Int>()
  for index, fix in month.fixes {
    if fix.to == target { expected.push(index + 1) }
  }

  expect listed == expected and (section is none) == expected.is_empty()
  expect numbers_in(above).all(cited => listed.has(cited))
}

test "the rows of evidence add up to the model's uses" (steps: List<Step>) {
  month = Month.of(steps)
  var spans = Timeline.new(nested_campaigns(), month.corrections()), listed = Map<Text, Usage>()
  ended = month.samples().flat_map(interval => spans.add(interval))
  for span in ended + spans.finish() {
    for row in csv.rows(evidence.rows_of(span, none), ',') {
      share_out(edit listed, [row[0]], Usage {
        cpu_micros: row[10].replace(".", "").to_int() else panic("it's a number"),
        memory_kib_seconds: row[11].to_int() else panic("it's a number"),
      })
    }
  }

  expect listed == month.owed()
}
