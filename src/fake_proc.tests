// The files that Linux would show in /proc, for tests to put on a fake disk.

pub data FakeProcess {
  pid: Int,
  name: Text,
  parent: Int = 1,
  started: Int = 0,
  state: Text = "S",
  ticks: Int = 0,
  reaped: Int = 0,
  tag: Text = "",
}

pub fn FakeProcess.files(self) -> List<(Text, Text)> {
  times = "{@ticks} 0 {@reaped} 0"
  stat = "{@pid} ({@name}) {@state} {@parent} 0 0 0 0 0 0 0 0 0 {times} 0 0 1 0 {@started} 0"
  [
    ("/proc/{@pid}/stat", stat),
    ("/proc/{@pid}/environ", "MACHINE_TIME_CAMPAIGN={@tag}\u{0}"),
    ("/proc/{@pid}/smaps_rollup", "Pss: 1048576 kB\n"),
    ("/proc/{@pid}/status", "VmRSS: 1048576 kB\n"),
    ("/proc/{@pid}/fd/0", ""),
  ]
}

// Each process has 1 GiB, and the machine has 4 GiB in use.
pub fn machine_files(busy_ticks: Int) -> List<(Text, Text)> {
  [
    ("/proc/uptime", "100.00 0.00\n"),
    ("/proc/stat", "cpu  {busy_ticks} 0 0 0 0 0 0 0 0 0\n"),
    ("/proc/meminfo", "MemTotal: 8388608 kB\nMemAvailable: 4194304 kB\n"),
  ]
}
