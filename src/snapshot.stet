// The state of the machine at one moment.
part first_snapshot

import tasks
import unix
import ./procfs { Machine, OpenFiles, Status }
import ./sample { Context, Process }
import ./selection { Candidate }
import ./usage { Quantity }

// What's known of a process that's sampled.
pub data Sampled {
  application: Text,
  context: Context = Context {},
  files: OpenFiles = Map(),
  memory_kib: Quantity = 0,
  is_hidden: Bool = false,
}

// Other processes' counters are kept too, since any of them may turn into a given application.
pub data Observed { status: Status, sampled: Sampled? = none }

// Returns a process as a sample records it.
pub fn describe(status: Status, sampled: Sampled) -> Process {
  Process {
    pid: status.pid,
    started: status.started,
    parent: status.parent,
    name: status.name,
    application: sampled.application,
    context: sampled.context,
  }
}

pub data Snapshot {
  at: Moment,
  awake: MonotonicTime,
  machine: Machine,
  processes: Map<Int, Observed>,
  vanished: Set<Int> = Set(),  // the pids that ended while it was being taken
}

// Whether each process is kept under its own pid.
pub spec fn Snapshot.is_by_pid(self) -> Bool {
  every pid, observed in @processes { observed.status.pid == pid }
}

// Finds the same process, and not merely one with its pid.
pub fn Snapshot.find(self, status: Status) -> read Observed? {
  found = try @processes.get(status.pid)
  if found.status.started == status.started { found } else { none }
}

const max_retakes = 3

// If a sampled process ends during a snapshot, there's no telling whether its time is in an
// ancestor's count yet. The meter then has to allow for both, so it's better to look again.
pub fn capture(applications: [Text], previous: read Snapshot?) -> Snapshot {
  claim if succeeds { result.is_by_pid() }

  last = previous else return capture_first(applications)
  for _ in 0..max_retakes {
    snapshot = capture_once(applications, previous)
    if not snapshot.vanished.any(pid => last.processes.get(pid)?.sampled is not none) {
      return snapshot
    }
  }

  capture_once(applications, previous)
}

fn capture_once(applications: [Text], previous: read Snapshot?) -> Snapshot {
  claim if succeeds { result.is_by_pid() }

  at = Moment.from_ms(Clock.now().ms())  // It's cut to what the reports print.
  awake = Clock.monotonic()
  machine = procfs.machine()
  pids = procfs.pids()
  Census { processes, shared_kib } = Census.of(pids, applications, previous)
  vanished = Set.of(pids.filter(pid => not processes.has(pid)))
  Snapshot { at, awake, machine: machine.less_mapped_shared(shared_kib), processes, vanished }
}

// What one pass over the processes finds.
data Census {
  processes: Map<Int, Observed> = Map(),

  // The shared memory that they map. What one doesn't show stays in the machine's use twice, which
  // only overhead pays for.
  shared_kib: Quantity = 0,
}

fn Census.of(pids: [Int], applications: [Text], previous: read Snapshot?) -> Census {
  claim if succeeds {
    every pid, observed in result.processes { observed.status.pid == pid }
  }

  var census = Census {}
  for found in parents_first(pids.filter_map(pid => procfs.status(pid))) {
    // Reading it again puts each parent's counters before its children's. Otherwise a child could
    // be read, and then be reaped, and be counted again in its parent.
    status = procfs.status(found.pid) else continue
    earlier = if previous is some(last) { last.find(status)?.sampled } else { none }
    census.add(status, earlier, applications)
  }

  census
}

fn Census.add(edit self, status: Status, earlier: read Sampled?, applications: [Text]) {
  views = procfs.views_of(status)
  candidate = Candidate {
    name: status.name,
    executable: if views.first() is some(view) { procfs.executable_name(view) } else { none },
    parents_application: @processes.get(status.parent)?.sampled?.application,
    earlier_application: earlier?.application,
    is_recorder: status.pid == unix.Process.pid(),
  }

  match candidate.application(applications, () => views.any(view => procfs.has_tag(view))) {
    some(application) => {
      sampled = @inspect(views, application, earlier)
      @processes[status.pid] = Observed { status, sampled }
    }
    none => {
      @shared_kib += shared_kib_of(views)
      @processes[status.pid] = Observed { status }
    }
  }
}

// This counts the process's shared memory too, as the same slow read gives that.
fn Census.inspect(edit self, views: [Path], application: Str, earlier: read Sampled?) -> Sampled {
  last = earlier else Sampled { application }
  for view in views {
    match procfs.inspect(view, last.files, last.context.tag) {
      :seen(context, files, memory_kib, shared_kib) => {
        @shared_kib += shared_kib
        return Sampled { application, context, files, memory_kib }
      }
      :hidden(memory_kib) => return Sampled { application, memory_kib, is_hidden: true }
      :ended => {}
    }
  }

  Sampled { application, context: last.context, files: last.files }
}

fn shared_kib_of(views: [Path]) -> Quantity {
  for view in views {
    if procfs.shared_kib(view) is some(kib) { return kib }
  }

  0
}

// A child may have started in the same tick as its parent, and have a lower pid if they've wrapped.
fn parents_first(listed: [Status]) -> List<Status> {
  by_pid = Map.of(listed, status => (status.pid, status))
  listed.sorted_by(status => (status.started, ancestors_in_tick(by_pid, status), status.pid))
}

fn ancestors_in_tick(by_pid: Map<Int, Status>, status: Status) -> Int {
  var pid = status.parent, count = 0

  // The bound only matters if reused pids have made a circle of parents.
  while count < by_pid.size
      and by_pid.get(pid) is some(ancestor)
      and ancestor.started == status.started {
    pid = ancestor.parent
    count += 1
  }

  count
}
