// The files that Linux would show in /proc, for tests to put on a fake disk.

pub data FakeProcess {
  pid: Int,
  name: Text,
  parent: Int = 1,
  started: Int = 0,
  state: Text = "S",
  ticks: Int = 0,
  reaped: Int = 0,
  tag: Text = "",
}

pub fn FakeProcess.files(self) -> List<(Text, Text)> {
  times = "{@ticks} 0 {@reaped} 0"
  stat = "{@pid} ({@name}) {@state} {@parent} 0 0 0 0 0 0 0 0 0 {times} 0 0 1 0 {@started} 0"
  [
    ("/proc/{@pid}/stat", stat),
    ("/proc/{@pid}/environ", "MACHINE_TIME_CAMPAIGN={@tag}\u{0}"),
    ("/proc/{@pid}/smaps_rollup", "Pss: {gib} kB\nPss_Shmem: 0 kB\n"),
    ("/proc/{@pid}/status", "VmRSS: {gib} kB\nRssShmem: 0 kB\n"),
    ("/proc/{@pid}/fd/0", ""),
  ]
}

// Adds the machine's totals and these processes to a fake disk's files.
pub fn show(edit files: Map<Text, List<u8>>, processes: [FakeProcess], busy_ticks: Int = 0) {
  for (path, text) in machine_files(busy_ticks) + processes.flat_map(one => one.files()) {
    files[path] = copy text.bytes
  }
}

// Each process has 1 GiB, and the machine has 4 GiB in use.
fn machine_files(busy_ticks: Int) -> List<(Text, Text)> {
  [
    ("/proc/uptime", "100.00 0.00\n"),
    ("/proc/stat", "cpu  {busy_ticks} 0 0 0 0 0 0 0 0 0\n"),
    ("/proc/meminfo", meminfo([Region { kind: :private, kib: 4 * gib }])),
  ]
}

pub const gib = 1_048_576

// Where Linux counts each kind of page. Those that it could drop are on its lists of file pages,
// and count as available.
pub table PageKind | is_cached: Bool | is_shmem: Bool | is_locked: Bool | can_be_dropped: Bool {
  private          | false           | false          | false           | false
  locked_private   | false           | false          | true            | false
  lazily_freed     | false           | false          | false           | true
  file             | true            | false          | false           | true
  locked_file      | true            | false          | true            | false
  tmpfs            | true            | true           | false           | false
  locked_tmpfs     | true            | true           | true            | false
}

// Some pages that are in memory, and the pids that map them.
pub data Region { kind: PageKind, kib: Int, users: List<Int> = [] }

fn total(regions: [Region], counts: fn(Region) -> Bool) -> Int {
  regions.filter(counts).sum(region => region.kib)
}

fn meminfo(regions: [Region]) -> Text {
  droppable = total(regions, one => one.kind.can_be_dropped)
  """
    MemTotal: {4 * gib + total(regions, _ => true)} kB
    MemAvailable: {4 * gib + droppable} kB
    Buffers: 0 kB
    Cached: {total(regions, one => one.kind.is_cached)} kB
    Active(file): {droppable / 2} kB
    Inactive(file): {droppable - droppable / 2} kB
    Mlocked: {total(regions, one => one.kind.is_locked)} kB
    Mapped: {total(regions, one => one.kind.is_cached and not one.users.is_empty())} kB
    Shmem: {total(regions, one => one.kind.is_shmem)} kB

    """
}

// The files that show this memory, for the machine and for each process that maps any.
pub fn memory_files(regions: [Region]) -> List<(Text, Text)> {
  var files: List<(Text, Text)> = [("/proc/meminfo", meminfo(regions))]
  for pid in Set.of(regions.flat_map(region => region.users)) {
    whole = regions.filter(region => region.users.has(pid))
    parts = whole.map(region => Region { ..region, kib: region.kib / region.users.size })
    (rss, rss_shmem) = (total(whole, _ => true), total(whole, one => one.kind.is_shmem))
    (pss, pss_shmem) = (total(parts, _ => true), total(parts, one => one.kind.is_shmem))
    files.push(("/proc/{pid}/status", "VmRSS: {rss} kB\nRssShmem: {rss_shmem} kB\n"))
    files.push(("/proc/{pid}/smaps_rollup", "Pss: {pss} kB\nPss_Shmem: {pss_shmem} kB\n"))
  }

  files
}
