import file_details
import system { FakeDisk }
import unix
import ./fake_proc { FakeProcess, PageKind, Region }

const recorder_pid = 4242

with Fs, Disk, FileInfo, FileControl = FakeDisk.new()
with unix.Process = unix.FakeProcess { own_pid: recorder_pid }

fn show(processes: [FakeProcess]) { fake_proc.show(edit Fs.files, processes) }

fn Snapshot.application_of(self, pid: Int) -> Text? { @processes[pid].sampled?.application }

test "an application's descendants are sampled, even where the pids have wrapped around" {
  show([
    FakeProcess { pid: 900, name: "blender", started: 1 },
    FakeProcess { pid: 5, name: "sh", parent: 900, started: 2 },
    FakeProcess { pid: 4, name: "gzip", parent: 5, started: 3 },
    FakeProcess { pid: 6, name: "ffmpeg", parent: 5, started: 3 },
    FakeProcess { pid: 7, name: "blenders" },
  ])
  snapshot = capture(["blender", "ffmpeg"], none)
  expect snapshot.application_of(4) == "blender" and snapshot.application_of(6) == "ffmpeg"
  expect snapshot.application_of(7) is none
}

test "an application is found by a long name that was cut, or by its executable" {
  show([
    FakeProcess { pid: 2, name: "render-the-whol" },
    FakeProcess { pid: 3, name: "MainThread" },
  ])
  Fs.files["/opt/resolve"] = []
  file_details.make_symlink("/opt/resolve", "/proc/3/exe")
  snapshot = capture(["render-the-whole-film", "resolve"], none)
  expect snapshot.application_of(2) == "render-the-whole-film"
  expect snapshot.application_of(3) == "resolve"
}

test "an orphan stays sampled, but the next process with its pid doesn't" {
  child = FakeProcess { pid: 3, name: "sh", parent: 2, started: 1 }
  show([FakeProcess { pid: 2, name: "blender" }, child])
  first = capture(["blender"], none)
  show([FakeProcess { ..child, parent: 1 }])
  expect capture(["blender"], first).application_of(3) == "blender"
  show([FakeProcess { ..child, parent: 1, started: 9 }])
  expect capture(["blender"], first).application_of(3) is none
}

test "a zombie keeps the evidence that it last showed, and has no memory" {
  job = FakeProcess { pid: 2, name: "blender", tag: "soda" }
  show([job])
  first = capture(["blender"], none)
  show([FakeProcess { ..job, state: "Z", tag: "" }])
  expect capture(["blender"], first).processes[2].sampled
    == Sampled { application: "blender", context: Context { tag: "soda" } }
}

test "a process that's listed, but gone before it's read, is noted" {
  show([FakeProcess { pid: 2, name: "blender" }, FakeProcess { pid: 3, name: "sh", parent: 2 }])
  expect capture(["blender"], none).vanished.is_empty()
  _ = Fs.files.swap_remove("/proc/3/stat")
  expect capture(["blender"], none).vanished == Set.of([3])
}

test "a snapshot is taken again if a sampled process ends during it" {
  queue = FakeProcess { pid: 2, name: "blender" }
  show([queue, FakeProcess { pid: 3, name: "sh", parent: 2 }])
  first = capture(["blender"], none)
  Fs.files.retain((path, _) => not path.starts_with("/proc/3/"))
  Fs.folders.retain((path, _) => not path.starts_with("/proc/3"))
  Fs.list.answer_next(:ok(["2", "3"]))
  expect capture(["blender"], first).vanished.is_empty()
}

test "a process that's always listed, and can never be read, doesn't hold up the snapshot" {
  show([FakeProcess { pid: 2, name: "blender" }])
  first = capture(["blender"], none)
  _ = Fs.files.swap_remove("/proc/2/stat")
  expect capture(["blender"], first).vanished == Set.of([2])
}

test "a process that never finishes ending holds up only the first snapshot, and not for long" {
  show([FakeProcess { pid: 2, name: "blender" }])
  _ = Fs.files.swap_remove("/proc/2/smaps_rollup")
  first = capture(["blender"], none)
  expect capture(["blender"], first).application_of(2) == "blender"
  expect Clock.monotonic() - first.awake < 6s
}

test "a child is sampled if it started in its parent's tick, just as the pids wrapped around" {
  show([
    FakeProcess { pid: 32767, name: "blender", started: 5 },
    FakeProcess { pid: 300, name: "render", parent: 32767, started: 5 },
  ])
  expect capture(["blender"], none).application_of(300) == "blender"
}

type Pid = Int where 2 <= it <= 40
data Birth { pid: Pid, parent: u8, is_in_next_tick: Bool }

test "every descendant is sampled, and is read after its parent" (births: List<Birth>) {
  var family: List<FakeProcess> = [FakeProcess { pid: 20, name: "blender" }], started = 0
  for Birth { pid, parent, is_in_next_tick } in births {
    if family.any(other => other.pid == pid) { continue }
    if is_in_next_tick { started += 1 }
    family.push(FakeProcess {
      pid,
      name: "sh",
      parent: family[Int(parent) % family.size].pid,
      started,
    })
  }

  show(family)
  snapshot = capture(["blender"], none)
  order = snapshot.processes.keys()
  for child in family[1..] {
    expect snapshot.application_of(child.pid) == "blender"
    expect order[..order.find(child.pid) else 0].has(child.parent)
  }
}

type Program = blender | sh | gzip
data Launch { program: Program, parent: u8?, is_tagged: Bool, is_recorder: Bool }

test "just the applications, what has a tag and all that they start are sampled" (
  launches: List<Launch>,
) {
  // Each has a process's ancestors, from the oldest, and then the process.
  var lineages = List<List<FakeProcess>>()
  for index, Launch { program, parent, is_tagged, is_recorder } in launches {
    above: List<FakeProcess> = if parent is some(choice) and index > 0 {
      lineages[Int(choice) % index]
    } else {
      []
    }

    is_free = lineages.all(line => line.last()?.pid != recorder_pid)
    parents = above.filter(one => one.pid != recorder_pid)  // It starts nothing.
    lineages.push(
      parents + [
        FakeProcess {
          pid: if is_recorder and is_free { recorder_pid } else { index + 2 },
          name: program.name,
          parent: parents.last()?.pid else 1,
          tag: if is_tagged { "soda" } else { "" },
        },
      ]
    )
  }

  show(lineages.map(line => line[line.size - 1]))
  first = capture(["blender"], none)
  second = capture(["blender"], first)
  for line in lineages {
    pid = line[line.size - 1].pid
    expected: Text? = if line.any(one => one.name == "blender") {
      "blender"
    } else if pid == recorder_pid {
      none
    } else {
      line.first_where(one => one.tag != "")?.name
    }

    expect first.application_of(pid) == expected and second.application_of(pid) == expected
  }
}

test "a tagged parent doesn't take a process from the application that it had" {
  shell = FakeProcess { pid: 2, name: "sh", tag: "soda" }
  launcher = FakeProcess { pid: 3, name: "blender", parent: 2, tag: "soda" }
  show([shell, launcher])
  first = capture(["blender"], none)
  show([FakeProcess { ..launcher, name: "engine" }])
  expect capture(["blender"], first).application_of(3) == "blender"
}

test "a name that serves as an application is safe to print" {
  show([FakeProcess { pid: 2, name: "a\u{1b}[2J\n", tag: "soda" }])
  expect capture(["blender"], none).application_of(2) == "a\u{fffd}[2J\u{fffd}"
}

test "a tag is found through another thread once the main one has ended" {
  show([FakeProcess { pid: 2, name: "render", state: "Z" }])
  for (path, text) in FakeProcess { pid: 7, name: "worker", tag: "soda" }.files() {
    Fs.files[path.replace("/proc/7", "/proc/2/task/7")] = copy text.bytes
  }

  expect capture(["blender"], none).application_of(2) == "render"
}

test "a script is found even if its name was cut in the middle of a letter" {
  show([FakeProcess { pid: 2, name: "rendu-publicit?" }])
  Fs.files["/proc/2/stat"] = Fs.files["/proc/2/stat"].replace("?", "é".bytes[..1])
  expect capture(["rendu-publicité"], none).application_of(2) == "rendu-publicité"
}

test "two applications whose names begin alike are told apart by their executables" {
  show([FakeProcess { pid: 2, name: "render-the-whol" }])
  Fs.files["/opt/render-the-whole-ad"] = []
  file_details.make_symlink("/opt/render-the-whole-ad", "/proc/2/exe")
  expect capture(["render-the-whole-film", "render-the-whole-ad"], none).application_of(2)
    == "render-the-whole-ad"
}

table Letter | text: Str {
  plain      | "e"
  accented   | "é"
  wide       | "映"
}

fn long_name(ending: [Letter]) -> Text {
  "render-the-{ending.first_items(8).map(letter => letter.text).join("")}"
}

test "a program is found under its own name, however Linux cuts it" (
  ending: List<Letter>,
  other_ending: List<Letter>,
  is_script: Bool,
) {
  (name, other) = (long_name(ending), long_name(other_ending))
  show([FakeProcess { pid: 2, name: "?" }])
  Fs.files["/proc/2/stat"] = Fs.files["/proc/2/stat"].replace("?", name.bytes.first_items(15))
  executable = if is_script { "python3" } else { name }
  Disk.real_path.answer_next(:ok("/opt/{executable}"))  // for /proc/2/exe

  // Only the start of a script's name is known, so the first that fits is taken.
  given: List<Text> = if is_script { [name, other] } else { [other, name] }
  expect capture(given, none).application_of(2) == name
}

test "a process whose main thread has ended shows its evidence and memory through another" {
  show([FakeProcess { pid: 2, name: "blender", state: "Z" }])
  Fs.folders["/proc/2/task/2"] = true
  for (path, text) in FakeProcess { pid: 7, name: "worker", tag: "soda" }.files() {
    Fs.files[path.replace("/proc/7", "/proc/2/task/7")] = copy text.bytes
  }

  expect capture(["blender"], none).processes[2].sampled
    == Sampled { application: "blender", context: Context { tag: "soda" }, memory_kib: 1_048_576 }
}

test "a process is inspected just if some thread of it is running" (are_running: List<Bool>) {
  is_main_running = are_running.first() else false
  show([
    FakeProcess {
      pid: 2,
      name: "blender",
      state: if is_main_running { "S" } else { "Z" },
      tag: "soda",
    },
  ])
  for index, is_running in are_running {
    folder = "/proc/2/task/{2 + index}"
    Fs.folders[folder] = true
    if not is_running { continue }
    for (path, text) in FakeProcess { pid: 2, name: "worker", tag: "soda" }.files() {
      Fs.files[path.replace("/proc/2", folder)] = copy text.bytes
    }
  }

  sampled = capture(["blender"], none).processes[2].sampled else panic("it has the name")
  expect (sampled.context.tag == "soda") == are_running.has(true)
  expect (sampled.memory_kib > 0) == are_running.has(true)
}

type Padding = zeros | spaces

type Change =
  | none_at_all
  | title(letters: u8, Padding)
  | exec_untagged
  | exec_empty
  | exec_for_boots

test "a process has the tag that its program was started with" (changes: List<Change>) {
  show([FakeProcess { pid: 2, name: "blender", tag: "soda" }])
  var last = capture(["blender"], none), tag: Text? = "soda"
  for change in changes {
    edit environment = Fs.files["/proc/2/environ"]
    match change {
      :none_at_all => {}
      :title(letters, padding) => for at, edit byte in environment {
        filler: u8 = if padding == :spaces and at > letters { ' ' } else { 0 }
        byte = if at < letters { 'x' } else { filler }
      }
      :exec_untagged => (environment, tag) = (copy "HOME=/\u{0}A=\u{0}".bytes, none)
      :exec_empty => (environment, tag) = ([], none)
      :exec_for_boots =>
        (environment, tag) = (copy "MACHINE_TIME_CAMPAIGN=boots\u{0}".bytes, "boots")
    }

    last = capture(["blender"], last)
    expect last.processes[2].sampled?.context.tag == tag
  }
}

type User = Int where 2 <= it <= 5
data Pages { kind: PageKind, size: u16, users: Set<User> }

// Shows a render with a child, and two other programs. Returns the KiB that are really in use,
// which is all but the files that are only cached.
fn show_memory(drawn: [Pages]) -> Int {
  show([
    FakeProcess { pid: 2, name: "blender" },
    FakeProcess { pid: 3, name: "denoise", parent: 2 },
    FakeProcess { pid: 4, name: "browser" },
    FakeProcess { pid: 5, name: "desktop" },
  ])

  // A page is only locked while it's mapped. Any number of them can share 12 KiB equally.
  possible = drawn.filter(one => not (one.kind.is_locked and one.users.is_empty()))
  regions = possible.map(one => {
    Region { kind: one.kind, kib: Int(one.size) * 12, users: one.users.map(pid => Int(pid)) }
  }) + [Region { kind: :private, kib: 12, users: [2, 3, 4, 5] }]

  for (path, text) in fake_proc.memory_files(regions) { Fs.files[path] = copy text.bytes }
  regions.filter(one => one.kind != :file or not one.users.is_empty()).sum(one => one.kib)
}

test "each page in use counts once for the machine, whoever holds it and however" (
  drawn: List<Pages>,
) {
  in_use = show_memory(drawn)
  first = capture(["blender"], none)
  expect first.machine.used_kib == in_use
  expect capture(["blender"], first).machine.used_kib == in_use
}

test "no page in use is left out for the machine, whoever can't be inspected" (
  drawn: List<Pages>,
  hidden: Set<User>,
) {
  in_use = show_memory(drawn)
  Fs.denied = hidden.keys().flat_map(pid => ["/proc/{pid}/environ", "/proc/{pid}/smaps_rollup"])

  // Only the shared memory that a hidden process maps may count again.
  in_doubt = drawn.filter(one => one.kind.is_shmem and one.users.any(pid => hidden.has(pid)))
  excess = capture(["blender"], none).machine.used_kib - in_use
  expect 0 <= excess <= in_doubt.sum(one => Int(one.size) * 12)
}
