// The loop that samples the machine.
import sockets
import ./ledger { Ledger }
import ./measurements { Recording }
import ./meter { Meter }
import ./snapshot { Snapshot }

// Records `count` intervals, or without one goes on until it's asked to stop. It then records the
// unfinished interval too.
pub fn record(books: Ledger, applications: [Text], period: Duration, count: Int?) {
  claim never uses files except [files.read, Recording.begin, Recording.add]

  sockets.receive_signals([:int, :term, :hup], signals => {
    var recording = Recording.begin(books)
    var gauge = Meter.new(snapshot.capture(applications, none))
    var recorded = 0, warned = Set<Text>()
    Log.line("machine-time: recording every {period}")
    warn_of_absent(gauge.last, applications)
    while recorded != count {
      wait = max(gauge.last.awake + period - Clock.monotonic(), 0s)
      is_stopping = signals.next(wait) is not none
      now = snapshot.capture(applications, gauge.last)
      warn_of_hidden(now, edit warned)
      recording.add(gauge.advance(now))
      recorded += 1
      if is_stopping { break }
    }
  })
}

// A mistyped name would otherwise go unnoticed until the end of the month.
fn warn_of_absent(first: Snapshot, applications: [Text]) {
  for name in applications {
    if not first.processes.any((_, observed) => observed.sampled?.application == name) {
      Log.line("machine-time: {name} isn't running yet")
    }
  }
}

fn warn_of_hidden(now: Snapshot, edit warned: Set<Text>) {
  for _, observed in now.processes {
    if observed.sampled is some(sampled) and sampled.is_hidden and warned.add(sampled.application) {
      Log.line(
        "machine-time: can't see the tag, files or folder of a process of {sampled.application}; run as root to meter other users"
      )
    }
  }
}
