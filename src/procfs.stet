// Reads what Linux says about the machine and its processes, from /proc.
import io
import system
import ./refusal { Refusal }
import ./sample { Context }
import ./usage { Quantity }

pub const tag_variable = "MACHINE_TIME_CAMPAIGN"

// Times in /proc are in ticks, of which there are 100 a second whatever the kernel's own rate is.
pub const micros_per_tick = 10_000

pub data Machine {
  uptime_ticks: Quantity,
  busy_ticks: Quantity,
  used_kib: Quantity,
  doubtful_kib: Quantity = 0,  // how much of that may be shared memory that was counted twice
} where doubtful_kib <= used_kib

// Linux's totals don't say how much of the shared memory is mapped. Only the processes do.
pub fn Machine.less_mapped_shared(self, shared_kib: Quantity) -> Machine {
  twice = min(shared_kib, @doubtful_kib)  // They may have mapped more since the totals were read.
  Machine { ..self, used_kib: @used_kib - twice, doubtful_kib: @doubtful_kib - twice }
}

pub fn machine() -> Machine {
  parse_machine(io.read("/proc/uptime"), io.read("/proc/stat"), io.read("/proc/meminfo"))
    else fail Refusal { message: "the totals in /proc aren't in the form that Linux gives them" }
}

fn parse_machine(uptime: [u8], stat: [u8], meminfo: [u8]) -> Machine? {
  claim never panics

  // Idle, waiting and stolen time aren't use, and guest time is already part of user time.
  times = (try stat.cut('\n').0.strip_prefix("cpu ")).words().list()
  [user, nice, kernel, _idle, _waiting, interrupts, soft_interrupts, ..] = times else return none
  (used_kib, doubtful_kib) = try parse_memory(meminfo)
  Machine {
    uptime_ticks: try quantity(uptime.cut(' ').0.replace(".", "")),  // It has two decimal places.
    busy_ticks: (try ticks(user))
      + (try ticks(nice))
      + (try ticks(kernel))
      + (try ticks(interrupts))
      + (try ticks(soft_interrupts)),
    used_kib,
    doubtful_kib,
  }
}

// Returns the KiB in use, and how many of them may have been counted twice. Every page that's in a
// process's use has to be in this, though Linux calls it available if it could be dropped.
fn parse_memory(meminfo: [u8]) -> (Quantity, Quantity)? {
  unavailable = (try kib(meminfo, "MemTotal:")) - (try kib(meminfo, "MemAvailable:"))
  (mapped, shared) = (try kib(meminfo, "Mapped:"), try kib(meminfo, "Shmem:"))

  // What it could drop is the files' pages, less those that are locked, plus what processes have
  // freed lazily. The first are both unavailable and mapped, and the second are neither.
  droppable = (try kib(meminfo, "Active(file):")) + (try kib(meminfo, "Inactive(file):"))
  of_files = (try kib(meminfo, "Buffers:")) + (try kib(meminfo, "Cached:")) - shared
  lazy_less_locked = max(droppable - of_files, -(try kib(meminfo, "Mlocked:")))

  used = try Quantity.of(unavailable + mapped + lazy_less_locked)
  (used, min(used, min(mapped, shared)))
}

fn quantity(digits: [u8]) -> Quantity? { Quantity.of(try digits.to_int()) }

// Linux keeps processor times as 64 bits of nanoseconds.
type Ticks = Int where 0 <= it <= 1_844_674_407_370

fn ticks(digits: [u8]) -> Ticks? { Ticks.of(try digits.to_int()) }

// Addresses have 64 bits.
type Kib = Int where 0 <= it <= 1 << 54

// Finds a line such as "Pss:   789 kB".
fn kib(text: [u8], label: Str) -> Kib? {
  line = try text.split('\n').first_where(each_line => each_line.starts_with(label))
  Kib.of(try (try line.words().get(1)).to_int())
}

pub fn pids() -> List<Int> { io.list_names("/proc").filter_map(name => name.to_int()) }

pub data Status {
  pid: Int,
  started: Quantity,  // in ticks since boot, which tells it from others that had its pid
  parent: Int,
  name: Text,
  own_ticks: Quantity,
  reaped_ticks: Quantity,  // the whole lives of the children that it has waited for
  is_zombie: Bool = false,
}

// Whether a failure concerns just one process, which has ended, is stuck or may not be inspected.
// Linux has a special error for a process that ends during a read, and that arrives as `other`.
fn is_about_process(failure: io.Error) -> Bool {
  failure.reason is :missing | :other | :denied | :busy | :changed
}

// Reads one of a process's files. Returns none if the process has gone, or can't be read.
fn read_about_process(file: Path) -> List<u8>? {
  io.read(file) catch e {
    if is_about_process(e) { return none }
    fail e
  }
}

pub fn status(pid: Int) -> Status? {
  parse_status(pid, try read_about_process("/proc/{pid}/stat"))
}

// Returns none for a process that's being reaped, as its time may already be in its parent's.
fn parse_status(pid: Int, line: [u8]) -> Status? {
  claim never panics

  // A process chooses its name, which may have spaces, brackets or line breaks in it.
  (head, some(tail)) = line.cut_last(')') else return none
  fields = tail.words().list()
  if fields.size < 20 or fields[0] == "X".bytes { return none }
  Status {
    pid,
    started: try quantity(fields[19]),
    parent: try fields[1].to_int(),
    name: (try head.cut('(').1).utf8_lossy(),
    own_ticks: (try ticks(fields[11])) + (try ticks(fields[12])),
    reaped_ticks: (try ticks(fields[13])) + (try ticks(fields[14])),
    is_zombie: fields[0] == "Z".bytes,
  }
}

// Returns the file that one of a process's links stands for, without opening it. That's none for a
// pipe, a socket or a file that has been deleted.
fn target(link: Path) -> Text? {
  io.real_path(link.any_links()) catch e {
    if e.reason is :too_many | :canceled { fail e }
    return none
  }
}

// Returns the folders of /proc in which a process may be inspected. It's a zombie as soon as its
// main thread ends, and only the other threads can then show anything.
pub fn views_of(process: Status) -> List<Path> {
  if not process.is_zombie { return ["/proc/{process.pid}"] }
  threads = io.list_names("/proc/{process.pid}/task") catch e {
    if is_about_process(e) { return [] }
    fail e
  }

  threads.filter(id => id.to_int() != process.pid).map(id => "/proc/{process.pid}/task/{id}")
}

// Returns the name of the file that a process is running.
pub fn executable_name(view: Path) -> Text? {
  path = try target("{view}/exe")
  copy (try path.cut_last('/').1)
}

// The paths of the files that a process has open, by descriptor. A file is known by its size and
// time as well as its inode, since a new file may be given the inode of one that was deleted.
pub type OpenFiles = Map<(Text, system.Stat), Text>

pub type Inspection =
  | seen(context: Context, files: OpenFiles, memory_kib: Quantity, shared_kib: Quantity)
  | hidden(memory_kib: Quantity)  // It belongs to another user.
  | ended                         // or it can't be read just now

// The files and the tag that it last showed stand in for any that Linux can no longer show.
pub fn inspect(view: Path, last_files: OpenFiles = Map(), last_tag: Text? = none) -> Inspection {
  {
    (open_files, files) = read_files(view, last_files)
    environment = io.read("{view}/environ")
    tag = parse_tag(environment) else if is_overwritten(environment) { last_tag } else { none }
    context = Context { tag, open_files, folder: target("{view}/cwd") }

    // An ending process gives up its memory before its files. So if this read succeeds, the files
    // weren't missed. Pss divides each shared page among its users, so that it's counted once.
    rollup = io.read("{view}/smaps_rollup")
    memory_kib = kib(rollup, "Pss:") else return :ended
    :seen(context, files, memory_kib, kib(rollup, "Pss_Shmem:") else return :ended)
  } catch e {
    if not is_about_process(e) { fail e }
    if e.reason is :denied { inspect_hidden(view) } else { :ended }
  }
}

fn inspect_hidden(view: Path) -> Inspection {
  summary = read_about_process("{view}/status") else return :ended
  :hidden(kib(summary, "VmRSS:") else return :ended)
}

// Returns a process's part of the shared memory that it maps, or none if it doesn't show that.
pub fn shared_kib(view: Path) -> Quantity? {
  // Most have none, and Linux has to go through all of a process's pages to find its part.
  if (try kib(try read_about_process("{view}/status"), "RssShmem:")) == 0 { return 0 }
  try kib(try read_about_process("{view}/smaps_rollup"), "Pss_Shmem:")
}

// A file that's been deleted or replaced keeps the path that it had `earlier`.
fn read_files(view: Path, earlier: OpenFiles) -> (List<Text>, OpenFiles) {
  var paths = Set<Text>(), files: OpenFiles = Map()
  for descriptor in io.list_names("{view}/fd") {
    link: Path = "{view}/fd/{descriptor}"
    found = target(link)
    if found is some(path) and not may_be_project_file(path) { continue }
    stat = io.stat(link.any_links()) catch _ { none }  // That only costs it its earlier path.
    path = found else earlier.get((descriptor, stat else continue)) else continue
    paths.add(path)
    if stat is some(file) { files[(descriptor, file)] = path }
  }

  (paths.keys().sorted(), files)
}

fn may_be_project_file(path: Str) -> Bool {
  path.starts_with("/dev/shm/")
    or not (path.starts_with("/dev/") or path.starts_with("/proc/") or path.starts_with("/sys/"))
}

pub fn has_tag(view: Path) -> Bool {
  read_about_process("{view}/environ") is some(environment) and parse_tag(environment) is not none
}

// The rest of the environment may hold secrets, so only the tag is kept.
fn parse_tag(environment: [u8]) -> Text? {
  for variable in environment.split(0) {
    (name, some(value)) = variable.cut('=') else continue
    if name == tag_variable.bytes {
      return if value.trim().is_empty() { none } else { value.trim().utf8_lossy() }
    }
  }

  none
}

// A process that sets its title for `ps` writes over the environment that it was started with.
fn is_overwritten(environment: [u8]) -> Bool {
  variables = environment.strip_suffix("\u{0}") else environment
  not environment.is_empty() and variables.split(0).any(variable => not variable.has('='))
}
