// Reports on measurements that are damaged, repeated or misfiled.
import csv
import time
import server/scenarios { read_file, run_command, write_file }
import /src/fixtures { minute }
import /src/journal
import /src/printed_statement { total_in }
import /src/sample { Sample }
import ./setup/books { with_campaigns }
import ./setup/january { damage_second_minute, january_file, january_statement, with_january }

test "damaged measurements are left out of the evidence, and reported" with scenarios {
  with_january(() => {
    damage_second_minute()
    result = run_command("books evidence 1970-01")
    expect result.exit_code == 3 and csv.rows(result.stdout, ',')[1][10] == "6.000000"
    expect result.stderr == "machine-time: 1970-01-01.samples: damaged lines left out: 1\n"
  })
}

test "a statement says when damaged measurements were left out" with scenarios {
  with_january(() => {
    damage_second_minute()
    result = run_command("books {january_statement}")
    expect result.exit_code == 3 and total_in(result.stdout, "Total") == "1,200.01"
    expect result.stdout.contains("INCOMPLETE    1970-01-01.samples: damaged lines left out: 1")
  })
}

test "measurements that were copied into the month again aren't billed twice" with scenarios {
  with_january(() => {
    file = each("1970-01-01.samples", "1970-01-02.samples")
    path = "books/1970-01/{file}"
    write_file(path, ((read_file(path) else "").bytes) + ((read_file(january_file) else "").bytes))
    result = run_command("books {january_statement}")
    expect result.exit_code == 3 and result.stdout.contains("for 120.00 CPU seconds")
    expect result.stderr == "machine-time: {file}: damaged lines left out: 2\n"
  })
}

test "measurements that were copied into another month aren't billed there too" with scenarios {
  with_january(() => {
    write_file("books/1970-02/1970-02-01.samples", read_file(january_file) else "")
    result = run_command("books statement 1970-02 --cost 100")
    expect result.exit_code == 3 and total_in(result.stdout, "overhead") == "100.00"
    expect result.stderr == "machine-time: 1970-02-01.samples: damaged lines left out: 2\n"
  })
}

table Day        | date: Str {
  january_1      | "1970-01-01"
  january_31     | "1970-01-31"
  february_1     | "1970-02-01"
  next_january_1 | "1971-01-01"
}

data Filing { ended_on: Day, filed_under: Day }
type Filings = List<Filing> where it.size <= 6

test "wherever lines are filed, a month bills just its own intervals, once each" (filings: Filings)
    with scenarios {
  with_campaigns(() => {
    write_file(january_file, "")
    var billed = Set<Day>()
    for Filing { ended_on, filed_under } in filings {
      until = time.parse("{ended_on.date}T00:00:00Z") else panic("it is a time")
      var writer = journal.Writer.new()
      line = writer.line(Sample { ..minute(0, []), from: until - 1m, until })
      path = "books/{filed_under.date[..7]}/{filed_under.date}.samples"
      write_file(path, "{read_file(path) else ""}{line}")
      if [ended_on, filed_under].all(day => day.date.starts_with("1970-01")) {
        billed.add(ended_on)
      }
    }

    printed = run_command("books {january_statement}").stdout
    expect printed.contains("for {billed.size * 60}.00 CPU seconds")
  })
}
