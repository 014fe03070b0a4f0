// The state of the machine at one moment.
import tasks
import unix
import ./procfs { Machine, OpenFiles, Status }
import ./sample { Context }
import ./selection { Candidate }
import ./usage { Quantity }

// What's known of a process that's sampled.
pub data Sampled {
  application: Text,
  context: Context = Context {},
  files: OpenFiles = Map(),
  memory_kib: Quantity = 0,
  is_hidden: Bool = false,
}

// Other processes' counters are kept too, since any of them may turn into a given application.
pub data Observed { status: Status, sampled: Sampled? = none }

pub data Snapshot {
  at: Moment,
  awake: MonotonicTime,
  machine: Machine,
  processes: Map<Int, Observed>,
  vanished: Set<Int> = Set(),  // the pids that ended while it was being taken
}

// Whether each process is kept under its own pid.
pub spec fn Snapshot.is_by_pid(self) -> Bool {
  every pid, observed in @processes { observed.status.pid == pid }
}

// Finds the same process, and not merely one with its pid.
pub fn Snapshot.find(self, status: Status) -> read Observed? {
  found = try @processes.get(status.pid)
  if found.status.started == status.started { found } else { none }
}

const max_retakes = 3

// If a sampled process ends during a snapshot, there's no telling whether its time is in an
// ancestor's count yet. The meter then has to allow for both, so it's better to look again.
pub fn capture(applications: [Text], previous: read Snapshot?) -> Snapshot {
  claim if succeeds { result.is_by_pid() }

  last = previous else return capture_first(applications)
  for _ in 0..max_retakes {
    snapshot = capture_once(applications, previous)
    if not snapshot.vanished.any(pid => last.processes.get(pid)?.sampled is not none) {
      return snapshot
    }
  }

  capture_once(applications, previous)
}

// Nothing earlier says what a job had used, so one that ends during the first snapshot has to be
// either in it or in an ancestor's count. Otherwise its whole life would turn up there as new time.
fn capture_first(applications: [Text]) -> Snapshot {
  claim if succeeds { result.is_by_pid() }

  first = capture_once(applications, none)
  ending = first.processes.values().filter(one => one.is_ending()).map(one => one.status)
  await_endings(ending)

  var processes = Map<Int, Observed>()
  for status in read_together(first.processes.map((_, observed) => observed.status)) {
    found = first.processes[status.pid]
    own_ticks = if found.is_ending() { status.own_ticks } else { found.status.own_ticks }
    processes[status.pid] = Observed { ..found, status: Status { ..status, own_ticks } }
  }

  Snapshot { ..first, processes }
}

// A process gives up its memory, and its tag with it, before it does the work of freeing that.
fn Observed.is_ending(self) -> Bool { @sampled?.memory_kib == 0 }

// One that takes longer is stuck, and mustn't hold up the recorder.
const max_ending_time = 5s

// Their last moments would otherwise be their parents', since they can't show whose they are.
fn await_endings(ending: [Status]) {
  deadline = Clock.monotonic() + max_ending_time
  while read_again(ending).any(status => is_still_ending(status)) {
    if Clock.monotonic() >= deadline or tasks.sleep(10ms) != :woke { return }
  }
}

// It may have shown no memory only because it was starting another program.
fn is_still_ending(status: Status) -> Bool {
  views = procfs.views_of(status)
  not views.is_empty() and views.all(view => procfs.inspect(view) == :ended)
}

// Returns the counters of those that are left, from a reading during which none was reaped. Each
// try has fewer than the one before, so this ends however busy the machine is.
fn read_together(take living: List<Status>) -> List<Status> {
  loop {
    counted = read_again(living)
    left = read_again(counted)
    if left.size == living.size { return counted }
    living = left
  }
}

fn read_again(known: [Status]) -> List<Status> {
  known.filter_map(earlier => {
    status = try procfs.status(earlier.pid)
    if status.started == earlier.started { status } else { none }
  })
}

fn capture_once(applications: [Text], previous: read Snapshot?) -> Snapshot {
  claim if succeeds { result.is_by_pid() }

  at = Moment.from_ms(Clock.now().ms())  // It's cut to what the reports print.
  awake = Clock.monotonic()
  machine = procfs.machine()
  pids = procfs.pids()
  Census { processes, shared_kib } = Census.of(pids, applications, previous)
  vanished = Set.of(pids.filter(pid => not processes.has(pid)))
  Snapshot { at, awake, machine: machine.less_mapped_shared(shared_kib), processes, vanished }
}

// What one pass over the processes finds.
data Census {
  processes: Map<Int, Observed> = Map(),

  // The shared memory that they map. What one doesn't show stays in the machine's use twice, which
  // only overhead pays for.
  shared_kib: Quantity = 0,
}

fn Census.of(pids: [Int], applications: [Text], previous: read Snapshot?) -> Census {
  var census = Census {}
  for found in parents_first(pids.filter_map(pid => procfs.status(pid))) {
    // Reading it again puts each parent's counters before its children's. Otherwise a child could
    // be read, and then be reaped, and be counted again in its parent.
    status = procfs.status(found.pid) else continue
    earlier = if previous is some(last) { last.find(status)?.sampled } else { none }
    census.add(status, earlier, applications)
  }

  census
}

fn Census.add(edit self, status: Status, earlier: read Sampled?, applications: [Text]) {
  views = procfs.views_of(status)
  candidate = Candidate {
    name: status.name,
    executable: if views.first() is some(view) { procfs.executable_name(view) } else { none },
    parents_application: @processes.get(status.parent)?.sampled?.application,
    earlier_application: earlier?.application,
    is_recorder: status.pid == unix.Process.pid(),
  }

  match candidate.application(applications, () => views.any(view => procfs.has_tag(view))) {
    some(application) => {
      sampled = @inspect(views, application, earlier)
      @processes[status.pid] = Observed { status, sampled }
    }
    none => {
      @shared_kib += shared_kib_of(views)
      @processes[status.pid] = Observed { status }
    }
  }
}

// This counts the process's shared memory too, as the same slow read gives that.
fn Census.inspect(edit self, views: [Path], application: Str, earlier: read Sampled?) -> Sampled {
  last = earlier else Sampled { application }
  for view in views {
    match procfs.inspect(view, last.files, last.context.tag) {
      :seen(context, files, memory_kib, shared_kib) => {
        @shared_kib += shared_kib
        return Sampled { application, context, files, memory_kib }
      }
      :hidden(memory_kib) => return Sampled { application, memory_kib, is_hidden: true }
      :ended => {}
    }
  }

  Sampled { application, context: last.context, files: last.files }
}

fn shared_kib_of(views: [Path]) -> Quantity {
  for view in views {
    if procfs.shared_kib(view) is some(kib) { return kib }
  }

  0
}

// A child may have started in the same tick as its parent, and have a lower pid if they've wrapped.
fn parents_first(listed: [Status]) -> List<Status> {
  by_pid = Map.of(listed, status => (status.pid, status))
  listed.sorted_by(status => (status.started, ancestors_in_tick(by_pid, status), status.pid))
}

fn ancestors_in_tick(by_pid: Map<Int, Status>, status: Status) -> Int {
  var pid = status.parent, count = 0

  // The bound only matters if reused pids have made a circle of parents.
  while count < by_pid.size
      and by_pid.get(pid) is some(ancestor)
      and ancestor.started == status.started {
    pid = ancestor.parent
    count += 1
  }

  count
}
