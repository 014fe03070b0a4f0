import ./sample { Context }

fn sample_with(number: Size, file: Str) -> Sample {
  context = Context { open_files: [file] }
  Sample {
    from: Moment.epoch(),
    until: Moment.epoch() + 1ms * number,
    elapsed_ms: number,
    machine: Usage { cpu_micros: 9, memory_kib_seconds: 8 },
    processes: [Process { pid: 2, started: 3, parent: 1, name: "a", application: "b", context }],
    readings: [Reading { pid: 2, used: Usage { cpu_micros: number, memory_kib_seconds: 5 } }],
  }
}

fn lines_of(samples: [Sample]) -> List<Text> {
  var writer = Writer.new()
  samples.map(interval => writer.line(interval))
}

// Returns the samples with their one process put back, and the number of damaged lines.
fn read_back(contents: [u8]) -> (List<Sample>, Int) {
  var samples = List<Sample>()
  var known = List<Process>()
  var reader = Reader.new(time.date(Moment.epoch()).year_month())
  damaged = reader.read(contents, interval => {
    if not interval.processes.is_empty() { known = interval.processes }
    samples.push(Sample { ..interval, processes: known })
  })

  (samples, damaged)
}

fn four_samples() -> List<Sample> {
  [sample_with(1, "/a"), sample_with(2, "/a"), sample_with(3, "/b"), sample_with(4, "/b")]
}

test "samples read back, whatever their files are called" (files: List<Text>) {
  samples = List.filled_by(files.size * 2, i => sample_with(i, files[i / 2]))
  expect read_back(lines_of(samples).join("")) == (samples, 0)
}

test "evidence is written only when it changes" {
  expect lines_of(four_samples()).map(line => line.contains("open_files"))
    == [true, false, true, false]
}

test "a process that one sample missed is described again, since a reader has forgotten it" {
  missed = Sample { ..sample_with(2, "/a"), processes: [], readings: [] }
  expect lines_of([sample_with(1, "/a"), missed, sample_with(3, "/a")])[2].contains("open_files")
}

test "a line that's cut short is neither read nor called damage" {
  lines = lines_of(four_samples())
  expect read_back(lines[0] + lines[1].first_bytes(each(0..lines[1].size)))
    == ([sample_with(1, "/a")], 0)
}

test "a changed byte never gives a wrong sample" (position: u16, byte: u8) {
  var contents = lines_of(four_samples()).join("").into_bytes()
  at = Int(position) % (contents.size - 1)
  is_changed = contents[at] != byte
  contents[at] = byte
  (samples, damaged) = read_back(contents)
  is_like_power_cut = byte == 0 and contents[at..].count(other => other == '\n') == 1
  expect four_samples().first_items(samples.size) == samples
  expect (damaged > 0) == (is_changed and not is_like_power_cut)
}

test "zeros are a torn write in the last line, and damage in any other" {
  lines = lines_of(four_samples())
  zeroed = lines[1].replace("machine", "\u{0}\u{0}")
  expect read_back(lines[0] + zeroed) == ([sample_with(1, "/a")], 0)
  expect read_back(lines[0] + zeroed + lines[2]) == ([sample_with(1, "/a")], 2)
}

test "lines aren't read with stale evidence after one is removed, or twice if one is repeated" {
  lines = lines_of(four_samples())
  expect read_back(lines[0] + lines[1] + lines[3]) == (copy four_samples()[..2], 1)
  expect read_back(lines[0] + lines[1] + lines[1]) == (copy four_samples()[..2], 1)
}

test "a line that stands alone isn't read twice either, and nor are those that depend on it" {
  lines = lines_of(four_samples())
  expect read_back(lines[0] + lines[0]) == (copy four_samples()[..1], 1)
  expect read_back(lines.join("") + lines.join("")) == (four_samples(), 4)
}

test "intervals that overlap, because the clock was set back, are both read" {
  again = Sample { ..sample_with(1, "/a"), machine: Usage { cpu_micros: 7 } }
  samples: List<Sample> = [sample_with(1, "/a"), again]
  expect read_back(samples.map(interval => lines_of([interval])[0]).join("")) == (samples, 0)
}

test "reading picks up again at the next line that stands alone" {
  var lines = lines_of(List.filled_by(70, i => sample_with(i, "/a")))
  lines[10] = "junk\n"
  (samples, damaged) = read_back(lines.join(""))
  expect samples.size == 20 and damaged == 50
}

test "finished children read back" (seen: List<Process>, cpu_micros: Quantity) {
  finished: List<FinishedChildren> = [FinishedChildren { parent: 2, cpu_micros, seen }]
  samples = four_samples().map(interval => Sample { ..interval, finished })
  expect read_back(lines_of(samples).join("")) == (samples, 0)
}
