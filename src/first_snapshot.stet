// The snapshot that a recorder starts from.
//
// Nothing earlier says what a job had used, so one that ends during it has to be either in it or in
// an ancestor's count. Otherwise its whole life would turn up there as new time.
part of snapshot

fn capture_first(applications: [Text]) -> Snapshot {
  claim if succeeds { result.is_by_pid() }

  first = capture_once(applications, none)
  doubtful = first.processes.values().filter(one => one.has_doubtful_evidence())
  await_endings(doubtful.map(one => one.status))

  var processes = Map<Int, Observed>()
  for later in read_together(first.processes.map((_, observed) => observed.status)) {
    processes[later.pid] = first.processes[later.pid].updated_to(later)
  }

  Snapshot { ..first, processes }
}

// A process's tag is kept in its memory, so one that showed no memory may have lost its tag too.
// Only `is_ending` can say whether that's because it's ending.
fn Observed.has_doubtful_evidence(self) -> Bool { @sampled?.memory_kib == 0 }

// Reaped time always comes from the later reading, which has all the jobs that have gone.
//
// The first interval begins at the earlier one, though, so a process's own time counts from there.
// The exception is one whose evidence was doubtful: what it used between the two, such as to free
// its memory, would go to its parent's campaign for want of a tag.
fn Observed.updated_to(self, later: Status) -> Observed {
  own_ticks = if @has_doubtful_evidence() { later.own_ticks } else { @status.own_ticks }
  Observed { ..self, status: Status { ..later, own_ticks } }
}

// One that takes longer is stuck, and mustn't hold up the recorder.
const max_ending_time = 5s

// Their last moments would otherwise be their parents', since they can't show whose they are.
fn await_endings(ending: [Status]) {
  deadline = Clock.monotonic() + max_ending_time
  while read_again(ending).any(status => is_ending(status)) {
    if Clock.monotonic() >= deadline or tasks.sleep(10ms) != :woke { return }
  }
}

// An ending process can't be inspected while it frees its memory. One that's starting another
// program may show no memory either, but it soon can be.
fn is_ending(status: Status) -> Bool {
  views = procfs.views_of(status)
  not views.is_empty() and views.all(view => procfs.inspect(view) == :ended)
}

// Returns the counters of those that are left, from a reading during which none was reaped. Each
// try has fewer than the one before, so this ends however busy the machine is.
fn read_together(take living: List<Status>) -> List<Status> {
  loop {
    counted = read_again(living)
    left = read_again(counted)
    if left.size == living.size { return counted }
    living = left
  }
}

fn read_again(known: [Status]) -> List<Status> {
  known.filter_map(earlier => {
    status = try procfs.status(earlier.pid)
    if status.started == earlier.started { status } else { none }
  })
}
