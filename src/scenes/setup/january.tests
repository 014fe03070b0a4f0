// January 1970, a month with round figures, and the commands that scenes often run on it.
import server/scenarios { read_file, write_file }
import /src/fixtures { minute, process }
import /src/journal
import /src/sample { Context, Process }
import ./books { with_campaigns }

pub const january_file = "books/1970-01/1970-01-01.samples"

// Two minutes of a tagged render with a child, a helper for two campaigns, and a stray process.
pub fn with_january(scene: fn()) {
  helper = process(4, Context { open_files: ["/jobs/boots/heel.mov", "/jobs/soda/can.mov"] })
  processes = [
    process(2, Context { tag: "soda" }),
    Process { ..process(3, parent: 2), name: "denoise" },
    Process { ..helper, name: "ffmpeg", application: "ffmpeg" },
    process(5, Context { folder: "/home/ann" }),
  ]

  with_campaigns(() => {
    var writer = journal.Writer.new()
    write_file(january_file, writer.line(minute(0, processes)) + writer.line(minute(1, processes)))
    scene()
  })
}

pub fn damage_second_minute() {
  write_file(january_file, (read_file(january_file) else "").replace("00:02:00", "00:03:00"))
}

pub fn lose_second_minute() {
  write_file(january_file, "{(read_file(january_file) else "").lines()[0]}\n")
}

pub const january_statement = "statement 1970-01 --cost 1200.01"
pub const correct_stray = "correct 1970-01 --process 5@100 --to boots --reason pitch"
pub const issue_january = "issue 1970-01 --cost 1200.01"
pub const revise_january = "issue 1970-01 --reason late"

pub fn issued_statement(number: Int) -> Text { "statement 1970-01 --revision {number}" }
pub fn issued_evidence(number: Int) -> Text { "evidence 1970-01 --revision {number}" }
pub fn revision_file(number: Int) -> Text { "books/issued/1970-01/{number}.revision" }

// The clients that a generated test can sell a campaign to.
pub table Payer | client: Str {
  fizz          | "Fizz"
  pop           | "Pop"
  stride        | "Stride"
}
