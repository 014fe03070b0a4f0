// What the recorder saves, and how it copes with failures and with other recorders.
import sim
import server/scenarios { read_file, run_command, start_command, wait, write_file }
import ./setup/books { expect_refusal, output_of, with_campaigns }
import ./setup/march {
  blender, first_day_file, samples_in, seconds_charged, show_only, start_recorder,
}

test "the recorder saves each interval, and the unfinished one when it's stopped" with scenarios {
  with_campaigns(() => {
    show_only([blender(500)])
    running = start_recorder()
    show_only([blender(700)], busy_ticks: 300)
    wait(12s)
    show_only([blender(750)], busy_ticks: 400)
    running.signal(each(:term, :int, :hup))
    expect running.wait_for_exit(1s) == 0
    samples = samples_in(first_day_file)
    expect samples.map(interval => interval.readings[0].used.cpu_micros) == [2_000_000, 500_000]
    expect samples.map(interval => interval.machine.cpu_micros) == [3_000_000, 1_000_000]
    expect samples[0].processes[0].context.tag == "soda" and samples[0].until == samples[1].from
  })
}

test "the recorder says once which applications it can't find, or can't inspect" with scenarios {
  with_campaigns(() => {
    show_only([blender(0)])
    scenarios.main_host().edit_disk((edit disk) => disk.denied = ["/proc/20/environ"])
    result = run_command("books record blender fmpeg --count 2")
    expect result.exit_code == 0 and result.stderr == """
      machine-time: recording every 10s
      machine-time: fmpeg isn't running yet
      machine-time: can't see the tag, files or folder of a process of blender; run as root to meter other users

      """
  })
}

test "each day's file can be read by itself" with scenarios {
  with_campaigns(() => {
    show_only([blender(0)])
    running = start_recorder("--every 10h --count 3")
    expect running.wait_for_exit(31h) == 0
    expect samples_in("books/2027-03/2027-03-02.samples")[0].processes.size == 1
  })
}

test "an interval is billed once, in the month in which it ends" with scenarios {
  with_campaigns(() => {
    show_only([blender(0)])

    // They end on March 31 at 14:00, and then on April 30 at 19:00.
    running = start_recorder("--every 725h --count 2")
    expect running.wait_for_exit(1451h) == 0
    expect samples_in("books/2027-03/2027-03-31.samples").size == 1
    expect output_of("statement {each("2027-03", "2027-04")} --cost 1").contains("in 1 interval\n")
  })
}

test "the recorder cuts off a line that a crash tore, and keeps the others" with scenarios {
  with_campaigns(() => {
    show_only([blender(0)])
    _ = run_command("books record blender --count 2")
    saved = read_file(first_day_file) else ""
    write_file(first_day_file, saved + saved.first_bytes(30))
    _ = run_command("books record blender --count 1")
    expect samples_in(first_day_file).size == 3
    expect (read_file(first_day_file) else "").starts_with(saved)
  })
}

test "the recorder stops and says so if the disk is full" with scenarios {
  with_campaigns(() => {
    show_only([blender(0)])
    running = start_recorder()
    wait(10s)
    scenarios.set_disk_fault(:full)
    expect running.wait_for_exit(1m) == 1 and running.stderr().contains("2027-03-01.samples")
    scenarios.set_disk_fault(:ok)
    expect samples_in(first_day_file).size == 1
  })
}

test "no kill, power cut or failing disk spoils what was recorded" with scenarios {
  with_campaigns(() => {
    show_only([blender(0)])
    _ = run_command("books record blender --count 2")
    saved = read_file(first_day_file) else ""
    simulate(() => { _ = run_command("books record blender --count 3") })
    expect run_command("books record blender --count 1").exit_code == 0
    expect (read_file(first_day_file) else "").starts_with(saved)
    expect 3 <= samples_in(first_day_file).size <= 6
  })
}

test "a second recorder is refused" with scenarios {
  with_campaigns(() => {
    show_only([blender(0)])
    first = start_recorder("--count 1")
    expect_refusal("record blender", "another recorder is using this ledger")
    expect first.wait_for_exit(1m) == 0 and samples_in(first_day_file).size == 1
  })
}

type Meddling = lock_deleted | lock_replaced | ledger_swapped | ledger_removed

fn meddle(meddling: Meddling) {
  scenarios.main_host().edit_disk((edit disk) => {
    with Fs, Disk, FileInfo, FileControl = edit disk {
      from: Path = if meddling is :lock_deleted | :lock_replaced {
        "books/recorder.lock"
      } else {
        "books"
      }

      _ = Fs.rename(:path(from), :path("old"))
    }

    if meddling == :lock_replaced { disk.write_file("books/recorder.lock", "") }
    if meddling == :ledger_swapped {
      for (path, contents) in disk.files.map((path, contents) => (path, contents)) {
        disk.write_file("books/{path.strip_prefix("old/") else continue}", contents)
      }
    }
  })
}

test "a second recorder is refused even if the first one's lock is deleted" with scenarios {
  with_campaigns(() => {
    show_only([blender(0)])
    first = start_recorder("--count 1")
    meddle(:lock_deleted)
    expect_refusal("record blender --count 1", "another recorder is using this ledger")
    expect first.wait_for_exit(1m) == 0 and samples_in(first_day_file).size == 1
  })
}

test "a recorder stops if its ledger is swapped for a copy, which another may record in"
    with scenarios {
  with_campaigns(() => {
    show_only([blender(0)])
    first = start_recorder()
    wait(10s)
    meddle(:ledger_swapped)
    second = start_recorder("--count 1")
    show_only([blender(200)])
    expect second.wait_for_exit(1m) == 0
    expect seconds_charged() == ["2.00", "no share", "0.00"]
    expect first.exit_code() == 1
      and first.stderr().ends_with(
        "machine-time: the ledger was moved or replaced, so another recorder may be using it\n"
      )
  })
}

test "no time is saved twice, whatever is done to the ledger at any step of a recorder"
    with scenarios {
  set_time_limit(120s)
  with_campaigns(() => {
    show_only([blender(0)])
    (meddling, operation) = (each(Meddling.all), each(1..=130))
    first = start_command("books record blender --count 2")
    (_, started) = sim.pause_at_file_operation(
      operation,
      1m,
      () => wait(30s),
      _ => {
        meddle(meddling)
        running = start_recorder("--count 2")
        expect running.stderr() != ""  // It has begun, or been refused.
        show_only([blender(200)])
        running
      },
    )

    if operation == 130 { expect started is none }  // So no step was left out.
    second = started else return
    codes = [first, second].map(running => running.wait_for_exit(1m) else -1)
    expect codes is [0, 0] | [0, 1] | [1, 0]

    samples = samples_in(first_day_file).sorted_by(interval => interval.from)
    expect samples.sum(interval => interval.readings[0].used.cpu_micros) <= 2_000_000
    for index in 1..samples.size { expect samples[index - 1].until <= samples[index].from }
  })
}
