// The ledger's files of measurements. This is the only module that writes them, and it only adds.
import io
import time
import ./journal
import ./ledger { Ledger }
import ./refusal { Refusal }
import ./sample { Sample }

// The right to add measurements to a ledger. Two recorders would count everything twice.
pub type Recording {
  books: Ledger,
  _lock: io.Lock,
  day: time.Date? = none,
  bookmark: io.Bookmark? = none,
  writer: journal.Writer = journal.Writer.new(),
}

pub fn Recording.begin(books: Ledger) -> Recording {
  io.make_folders(books.folder)
  lock = io.lock("{books.folder}/recorder.lock", 0s) catch io.Error { reason: :busy, .. } {
    fail Refusal { message: "another recorder is using this ledger" }
  }

  Recording { books, _lock: lock }
}

// The sample is on the disk when this returns.
pub fn Recording.add(edit self, interval: Sample) {
  day = time.date(interval.until)
  folder = @books.month_folder(day.year_month())
  io.make_folders(folder)
  var log = io.open_appender("{folder}/{day}.samples", @bookmark.take())
  if log.change is not :same or @day != day {
    @writer = journal.Writer.new()
    log.cut_to(journal.whole_size(log.file.read_all()))
  }

  log.add(@writer.line(interval))
  log.sync()
  @day = day
  @bookmark = log.into_bookmark()
}
