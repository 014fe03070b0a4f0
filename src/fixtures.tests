// Campaigns and samples that several modules' tests use.
import ./campaigns { Catalog }
import ./sample { Context, Process, Reading, Sample }
import ./usage { Usage }

// Each of boots, soda and tea has a folder of its name in /jobs.
pub fn three_campaigns() -> Catalog {
  var catalog = Catalog {}
  for (campaign, client) in [("soda", "Fizz"), ("boots", "Stride"), ("tea", "Fizz")] {
    catalog.register(campaign, client)
    catalog.add_folder(campaign, "/jobs/{campaign}")
  }

  catalog
}

pub fn process(pid: Int, context: Context = Context {}, parent: Int = 1) -> Process {
  Process { pid, started: 100, parent, name: "blender", application: "blender", context }
}

// Returns the given minute of 1970. Each process uses 6 seconds of the processor and 6 MiB-hours,
// and the machine 60 of each.
pub fn minute(number: Int, processes: [Process]) -> Sample {
  used = Usage { cpu_micros: 6_000_000, memory_kib_seconds: 6 * 1024 * 3600 }
  Sample {
    from: Moment.epoch() + 1m * number,
    until: Moment.epoch() + 1m * (number + 1),
    elapsed_ms: 60_000,
    machine: Usage { cpu_micros: 60_000_000, memory_kib_seconds: 60 * 1024 * 3600 },
    processes,
    readings: processes.map(one => Reading { pid: one.pid, used }),
  }
}
