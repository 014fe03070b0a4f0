import file_details
import system { FakeDisk }

const counters = "7 7 7 0 -1 4194304 100 0 0 0 11 2 30 4 20 0 1 0 7391 3133440 379"

test "a process can't fake its counters with its name" {
  name = each("blender", "a b", ") S 1 (", "a\nb", "")
  expect parse_status(9, "9 ({name}) R {counters}\n")
    == Status { pid: 9, started: 7391, parent: 7, name, own_ticks: 13, reaped_ticks: 34 }
}

test "a zombie still has its counters, and a process that's being reaped doesn't" {
  expect parse_status(9, "9 (a) Z {counters}")?.is_zombie == true
  expect parse_status(9, "9 (a) X {counters}") is none
}

test "any bytes can be parsed" (line: List<u8>) {
  _ = parse_status(1, line)
  _ = parse_machine(line, line, line)
  _ = parse_tag(line)
}

const meminfo = """
  MemTotal:       900 kB
  MemFree:        100 kB
  MemAvailable:   600 kB
  Buffers:         20 kB
  Cached:         480 kB
  SwapCached:       7 kB
  Active(file):   200 kB
  Inactive(file): 300 kB
  Mlocked:          0 kB
  Mapped:           0 kB
  Shmem:            0 kB
  """

test "the machine's use leaves out idle, waiting and stolen time, and caches" {
  expect parse_machine(
    "73.91 273.05\n",
    "cpu  1000 200 30 27305 447 4 5 19 7 0\ncpu0 1 1 1 1 1 1 1 1 0 0\n",
    meminfo,
  ) == Machine { uptime_ticks: 7391, busy_ticks: 1239, used_kib: 300 }
}

test "files that Linux can never drop, as on a ramfs, are in use" {
  expect parse_memory(meminfo.replace("480", "580")) == (300, 0)
}

test "times that Linux could never give are refused" {
  huge = Int.max_value()
  expect parse_status(9, "9 (a) S 1 0 0 0 0 0 0 0 0 0 0 0 {huge} 1 0 0 1 0 0") is none
  expect parse_machine("1.00 0", "cpu 0 8 {huge} 0 0 0 0 0", meminfo) is none
}

test "only the variable with the tag's exact name is a tag" {
  expect parse_tag("A=1\u{0}MACHINE_TIME_CAMPAIGN=soda\u{0}") == "soda"
  expect parse_tag("MACHINE_TIME_CAMPAIGNS=soda\u{0}B=MACHINE_TIME_CAMPAIGN=soda\u{0}") is none
  expect parse_tag("MACHINE_TIME_CAMPAIGN= \u{0}") is none
}

with Fs, Disk, FileInfo, FileControl = FakeDisk.new()

fn add_renderer() {
  Fs.files["/jobs/soda/can.blend"] = []
  Fs.files["/proc/9/environ"] = copy "MACHINE_TIME_CAMPAIGN=soda\u{0}".bytes
  Fs.files["/proc/9/smaps_rollup"] =
    copy "Rss: 90 kB\nPss: 50 kB\nPss_Anon: 1 kB\nPss_Shmem: 8 kB\n".bytes
  Fs.files["/proc/9/status"] = copy "VmRSS:\t 90 kB\n".bytes
  Fs.folders["/proc/9/fd"] = true
  file_details.make_symlink("/jobs/soda", "/proc/9/cwd")
  file_details.make_symlink("/dev/null", "/proc/9/fd/0")
  file_details.make_symlink("pipe:[77]", "/proc/9/fd/1")
  file_details.make_symlink("/jobs/soda/can.blend", "/proc/9/fd/3")
  file_details.make_symlink("/jobs/soda/can.blend", "/proc/9/fd/4")
}

test "a process shows its tag, its files and its folder" {
  add_renderer()
  :seen(context, files, memory_kib, shared) = inspect("/proc/9") else panic("it's there")
  expect context
    == Context { tag: "soda", open_files: ["/jobs/soda/can.blend"], folder: "/jobs/soda" }
  expect files.keys().map(key => key.0) == ["3", "4"] and memory_kib == 50 and shared == 8
}

test "another user's process shows only its memory" {
  add_renderer()
  Fs.denied = ["/proc/9/environ"]
  expect inspect("/proc/9") == :hidden(90)
}

test "a process that has ended isn't a failure, but running out of descriptors is" {
  expect status(9) is none and inspect("/proc/9") == :ended
  Fs.read.answer_next(:failed(:too_many))
  expect status(9) fails io.Error { reason: :too_many, .. }
}

test "a process that's too slow to read isn't a failure" {
  add_renderer()
  Fs.read.answer_next(:timed_out)
  expect inspect("/proc/9") == :ended
}

test "no trouble with one process is a failure, whichever call meets it" {
  add_renderer()
  reason: system.FsError = each(:missing, :denied, :other, :busy, :changed)
  match each("stat", "threads", "descriptors", "environment") {
    "stat" => {
      Fs.read.answer_next(:failed(reason))
      expect status(9) is none
    }
    "threads" => {
      Fs.list.answer_next(:failed(reason))
      expect views_of(parse_status(9, "9 (a) Z {counters}") else panic("it's sound")).is_empty()
    }
    "descriptors" => {
      Fs.list.answer_next(:failed(reason))
      expect inspect("/proc/9") == if reason == :denied { :hidden(90) } else { :ended }
    }
    else => {
      Fs.read.answer_next(:failed(reason))
      expect inspect("/proc/9") == if reason == :denied { :hidden(90) } else { :ended }
    }
  }
}
