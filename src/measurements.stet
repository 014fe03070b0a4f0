// The ledger's files of measurements. This is the only module that writes them, and it only adds.
import codec
import io
import sha256
import time
import ./journal
import ./ledger { Ledger }
import ./refusal { Refusal }
import ./sample { Sample }

// The right to add measurements to a ledger. Two recorders would count everything twice.
pub type Recording {
  books: Ledger,
  _lock: io.Lock,
  day: time.Date? = none,
  bookmark: io.Bookmark? = none,
  writer: journal.Writer = journal.Writer.new(),
}

pub fn Recording.begin(books: Ledger) -> Recording {
  claim never uses files except [io.make_folders, io.lock]

  io.make_folders(books.folder)
  lock = io.lock("{books.folder}/recorder.lock", 0s) catch io.Error { reason: :busy, .. } {
    fail Refusal { message: "another recorder is using this ledger" }
  }

  Recording { books, _lock: lock }
}

// The sample is on the disk when this returns.
pub fn Recording.add(edit self, interval: Sample) {
  // It only adds to the file, except that it may first cut off a torn end.
  claim never uses files except [
    files.read,
    io.make_folders,
    io.open_appender,
    io.Appender.cut_to,
    io.Appender.add,
    io.Appender.sync,
    io.Appender.into_bookmark,
  ]
  claim before io.Appender.cut_to(size: kept) {
    last io.File.read_all returned found and kept <= found.size and journal.is_torn(found[kept..])
  }

  claim if succeeds { io.Appender.add.calls.size == 1 }
  claim if succeeds {
    after io.Appender.add returned _ { io.Appender.sync returned _ }
  }

  day = time.date(interval.until)
  folder = @books.month_folder(day.year_month())
  io.make_folders(folder)
  var log = io.open_appender("{folder}/{file_name(day)}", @bookmark.take())
  if log.change is not :same or @day != day {
    @writer = journal.Writer.new()
    log.cut_to(journal.whole_size(log.file.read_all()))
  }

  log.add(@writer.line(interval))
  log.sync()
  @day = day
  @bookmark = log.into_bookmark()
}

// The files of a month in which something was recorded.
pub type Month { month: time.YearMonth, folder: Path, names: List<Text> }

pub fn find_month(books: Ledger, month: time.YearMonth) -> Month {
  folder = books.month_folder(month)
  present = io.list_names(folder) catch io.Error { reason: :missing, .. } { [] }

  // Going by the calendar leaves out stray copies, which would be counted twice.
  days = month.first_day().through(month.last_day())
  names = days.map(day => file_name(day)).filter(name => present.has(name))
  if names.is_empty() { fail Refusal { message: "nothing was recorded in {month}" } }
  Month { month, folder, names }
}

fn file_name(day: time.Date) -> Text { "{day}.samples" }

// The state that a month's files were found in.
pub data Condition {
  sha256: Text,                   // of their whole lines, in order
  damaged_lines: Map<Text, Int>,  // by file, for those that have any
}

// Passes each sound sample to `visit`, in order. A recorder may be adding more meanwhile.
pub fn Month.read<E>(self, visit: fn(Sample) fails E | io.Error) -> Condition fails E | io.Error {
  var digest = sha256.Sha256.new(), damaged_lines = Map<Text, Int>()
  var reader = journal.Reader.new(@month)
  for name in @names {
    contents = io.read("{@folder}/{name}")
    digest.add(contents[..journal.whole_size(contents)])
    damaged = reader.read(contents, visit)
    if damaged > 0 { damaged_lines[name] = damaged }
  }

  Condition { sha256: codec.hex(digest.digest()), damaged_lines }
}
