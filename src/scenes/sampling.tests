// Which processes are sampled and what they're charged, even as the recorder restarts.
import sim
import server/scenarios { run_command, start_command, wait, write_file }
import /src/fake_proc { FakeProcess, Region, gib }
import /src/printed_statement { total_in }
import ./setup/books { output_of, with_campaigns }
import ./setup/march {
  blender, first_day_file, job, march_statement, queue, record_rounds, samples_in, seconds_charged,
  show_only, start_recorder,
}

test "a job pays the same for memory whether it reads its file or maps it" with scenarios {
  with_campaigns(() => {
    show_only([blender(0), FakeProcess { pid: 30, name: "browser" }])
    regions = [
      Region { kind: each(:private, :file), kib: 4 * gib, users: [20] },
      Region { kind: :private, kib: 4 * gib, users: [30] },
    ]

    for (path, text) in fake_proc.memory_files(regions) { write_file(path, text) }
    expect run_command("books record blender --count 1").exit_code == 0
    expect total_in(output_of("{march_statement} --cpu-percent 0"), "soda") == "50.00"
  })
}

test "a tagged process counts as a parent, even of a given application" with scenarios {
  with_campaigns(() => {
    shell = FakeProcess { pid: 19, name: "sh", tag: "boots" }
    render = FakeProcess { pid: 20, name: each("blender", "gzip"), parent: 19 }
    record_rounds([[shell, render], [shell, FakeProcess { ..render, ticks: 200 }]])
    expect seconds_charged() == ["no share", "2.00", "0.00"]
  })
}

test "a tagged job that's started in the background is sampled, and again after a restart"
    with scenarios {
  with_campaigns(() => {
    orphan = FakeProcess { ..job(21, "soda", 100), parent: 1 }
    record_rounds([[blender(0)], [blender(0), orphan]])
    record_rounds([[blender(0), orphan], [FakeProcess { ..orphan, ticks: 300 }]])
    expect seconds_charged() == ["3.00", "no share", "0.00"]
  })
}

test "a job that ends as the recorder restarts isn't billed again, to its queue" with scenarios {
  with_campaigns(() => {
    record_rounds([[queue(0, "soda")], [queue(0, "soda"), job(21, "boots", 100)]])
    running = start_command("books record blender --count 1")
    operation = each(1..=130)
    (_, ended) = sim.pause_at_file_operation(
      operation,
      1m,
      () => wait(20s),
      _ => { show_only([queue(100, "soda")]) },
    )

    if operation == 130 { expect ended is none }  // So no moment was left out.
    expect running.wait_for_exit(1m) == 0
    expect seconds_charged() == ["0.00", "1.00", "0.00"]
  })
}

test "a job that's slow to end as the recorder restarts isn't billed to its queue" with scenarios {
  with_campaigns(() => {
    record_rounds([[queue(0, "soda")], [queue(0, "soda"), job(21, "boots", 100)]])

    // It shows no tag any more, and it takes a second to free its memory.
    show_only([queue(0, "soda"), job(21, "", 100)])
    scenarios.remove_file("/proc/21/smaps_rollup")
    running = start_recorder("--count 1")
    show_only([queue(200, "soda")])
    expect running.wait_for_exit(1m) == 0
    expect seconds_charged() == ["0.00", "1.00", "0.00"]
  })
}

test "time used during a recorder's wait counts just for processes that showed memory"
    with scenarios {
  with_campaigns(() => {
    show_only([blender(0), job(21, "", 100), job(22, "boots", 0)])
    scenarios.remove_file("/proc/21/smaps_rollup")
    write_file("/proc/22/smaps_rollup", "Pss: 0 kB\nPss_Shmem: 0 kB\n")
    running = start_recorder("--count 1")
    zombie = FakeProcess { ..job(21, "", 200), state: "Z" }
    show_only([blender(50), zombie, job(22, "boots", 30)])
    expect running.wait_for_exit(1m) == 0
    expect seconds_charged() == ["0.50", "0.00", "0.00"]
  })
}

// Each number picks one of the living processes.
data Ending { after_ms: Delay, job: u8 }
type Delay = Int where 0 <= it <= 40
type Parents = List<u8> where it.size <= 8

// Its parent collects a job, and the first process adopts its children.
fn end_job(edit family: List<FakeProcess>, at: Int) {
  ended = family.remove(at)
  for edit other in family {
    if other.pid == ended.parent { other.reaped += ended.ticks + ended.reaped }
    if other.parent == ended.pid { other.parent = 20 }
  }
}

test "a recorder has just the time that's used after it starts, whichever jobs end meanwhile" (
  parents: Parents,
  endings: List<Ending>,
) with scenarios {
  set_time_limit(120s)
  with_campaigns(() => {
    var family: List<FakeProcess> = [queue(0, "soda")]
    for index, choice in parents {
      parent = family[Int(choice) % family.size].pid
      family.push(FakeProcess { pid: 21 + index, name: "render", parent, tag: "boots", ticks: 100 })
    }

    show_only(family)
    running = start_command("books record blender --count 2")
    for ending in endings.first_items(parents.size) {
      wait(Duration.from_ms(ending.after_ms))
      end_job(edit family, 1 + Int(ending.job) % (family.size - 1))
      show_only(family)
    }

    // All that's used from here on is 7 ticks, by a job that no sample sees.
    wait(5s)
    family[0].reaped += 7
    show_only(family)
    expect running.wait_for_exit(1m) == 0
    samples = samples_in(first_day_file)
    expect samples.all(interval => interval.readings.all(reading => reading.used.cpu_micros == 0))
    expect samples.flat_map(interval => interval.finished.map(total => total.cpu_micros))
      == [70_000]
  })
}
