// How Linux's counts of processor time have grown since the last snapshot.
import ./procfs { Status }
import ./snapshot { Snapshot }
import ./usage { Quantity, TooMuchUse }

// A count can also fall, as the machine's does when a processor is switched off.
pub fn increase(before: Quantity, after: Quantity) -> Quantity { max(after - before, 0) }

pub data Ticks { own: Quantity, reaped: Quantity }

pub fn is_new(last: Snapshot, status: Status) -> Bool {
  status.started >= last.machine.uptime_ticks
}

pub fn growth(last: Snapshot, status: Status) -> Ticks {
  if last.find(status) is some(earlier) {
    Ticks {
      own: increase(earlier.status.own_ticks, status.own_ticks),
      reaped: increase(earlier.status.reaped_ticks, status.reaped_ticks),
    }
  } else if is_new(last, status) {
    Ticks { own: status.own_ticks, reaped: status.reaped_ticks }
  } else {
    Ticks { own: 0, reaped: 0 }  // It was out of sight, so there's no telling when it did its work.
  }
}

pub fn micros(ticks: Quantity) -> Quantity {
  ticks.checked_mul(procfs.micros_per_tick) else fail TooMuchUse {}
}
