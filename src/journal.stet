// The format of a file of measurements. Each line is a mark, a CRC-32, a space and a sample in
// JSON.
//
// A line that's marked `=` stands alone. One that's marked `+` leaves out the processes that
// haven't changed, and its checksum continues from the line before. So it's never read with stale
// evidence because that line was damaged or removed.
import crc
import json { Json }
import time
import ./sample { FinishedChildren, Process, Reading, Sample }
import ./usage { Quantity, Usage }

// A line stands alone this often, which bounds what one damaged line can take with it.
const lines_per_chain = 60

// Readings are most of a file, so each is just a pid, processor time and memory.
data Entry {
  from: Moment,
  until: Moment,
  elapsed_ms: Size,
  machine: Usage,
  processes: List<Process>,
  readings: List<(Int, Quantity, Quantity)>,
  finished: List<FinishedChildren> = [],  // Older lines count this time in their readings.
}

Entry is Json { is_saved = true }

pub type Writer { described: Map<Int, Process> = Map(), checksum: u32 = 0, chain_size: Size = 0 }

pub fn Writer.new() -> Writer { Writer {} }

pub fn Writer.line(edit self, interval: Sample) -> Text {
  if @chain_size == lines_per_chain { self = Writer {} }
  body = json.encode(Entry {
    from: interval.from,
    until: interval.until,
    elapsed_ms: interval.elapsed_ms,
    machine: interval.machine,
    processes: interval.processes.filter(process => @described.get(process.pid) != process),
    readings: interval.readings.map(
      one => (one.pid, one.used.cpu_micros, one.used.memory_kib_seconds)
    ),
    finished: interval.finished,
  })

  mark = if @chain_size == 0 { "=" } else { "+" }
  @described = Map.of(interval.processes, process => (process.pid, process))
  @checksum = crc.crc32(@checksum, body)
  @chain_size += 1
  "{mark}{@checksum.hex(8)} {body}\n"
}

// Returns where the last whole line ends. What follows is being written, or was torn by a crash.
pub fn whole_size(contents: [u8]) -> Size {
  claim result <= contents.size and (result == 0 or contents[result - 1] == '\n')
  claim is_torn(contents[result..])

  end = contents.find_last('\n') else return 0
  start = if contents[..end].find_last('\n') is some(at) { at + 1 } else { 0 }

  // After a power cut, the one line that wasn't synced may have its end but zeros before it.
  if contents[start..end].has(0) { start } else { end + 1 }
}

// Whether this is at most a line with zeros in it, and then one with no end.
pub spec fn is_torn(tail: [u8]) -> Bool {
  every end in 0..tail.size {
    if tail[end] == '\n' { tail[..end].has(0) and not tail[..end].has('\n') }
  }
}

// Reads one month's files. It remembers the lines that stand alone, by their checksums and times.
pub type Reader { month: time.YearMonth, chains: Set<(u32, Moment)> = Set() }

pub fn Reader.new(month: time.YearMonth) -> Reader { Reader { month } }

// A line that stands alone passes its own check wherever it's copied to, and would be billed twice.
fn Reader.begin_chain(edit self, checksum: u32, until: Moment) -> Bool {
  time.date(until).year_month() == @month and @chains.add((checksum, until))
}

// Passes each sound sample to `visit`, and returns the number of lines that had to be left out.
pub fn Reader.read<E>(edit self, contents: [u8], visit: fn(Sample) fails E) -> Int {
  (lines, some(_)) = contents[..whole_size(contents)].cut_last('\n') else return 0
  var chain: u32? = none, damaged = 0
  for line in lines.split('\n') {
    if read_line(line, chain) is some((interval, checksum))
        and (not line.starts_with("=") or @begin_chain(checksum, interval.until)) {
      chain = checksum
      visit(interval)
    } else {
      chain = none
      damaged += 1
    }
  }

  damaged
}

fn read_line(line: [u8], chain: u32?) -> (Sample, u32)? {
  (head, some(body)) = line.cut(' ') else return none
  (mark, start) = if head.starts_with("=") { ("=", u32(0)) } else { ("+", try chain) }
  checksum = crc.crc32(start, body)
  if head != "{mark}{checksum.hex(8)}".bytes { return none }
  entry = try json.try_decode<Entry>(try body.utf8())
  readings = entry.readings.map(((pid, cpu_micros, memory_kib_seconds)) => {
    Reading { pid, used: Usage { cpu_micros, memory_kib_seconds } }
  })

  interval = Sample {
    from: entry.from,
    until: entry.until,
    elapsed_ms: entry.elapsed_ms,
    machine: entry.machine,
    processes: take entry.processes,
    readings,
    finished: take entry.finished,
  }

  (interval, checksum)
}
