// The ledger's files of measurements. This is the only module that writes them, and it only adds.
import codec
import io
import sha256
import system
import time
import ./journal
import ./ledger { Ledger }
import ./refusal { Refusal }
import ./sample { Sample }

// The right to add measurements to a ledger. Two recorders would count everything twice.
pub type Recording {
  books: Ledger,
  _locks: (io.Lock, io.Lock),
  locked_folder: system.Stat,
  day: time.Date? = none,
  bookmark: io.Bookmark? = none,
  writer: journal.Writer = journal.Writer.new(),
}

pub fn Recording.begin(books: Ledger) -> Recording {
  claim never uses files except [files.read, io.make_folders, io.lock]

  io.make_folders(books.folder)

  // The file could be deleted, so the folder's lock is the one that's relied on. But a recorder of
  // an earlier release only holds the file's.
  file = lock("{books.folder}/recorder.lock")
  folder = lock("{books.folder}/")
  locked_folder = match Disk.stat_file(folder.file) {
    :ok(stat) => stat
    :failed(reason) => fail io.error(books.folder, reason)
  }

  Recording { books, _locks: (file, folder), locked_folder }
}

fn lock(path: Path) -> io.Lock {
  io.lock(path, 0s) catch io.Error { reason: :busy, .. } {
    fail Refusal { message: "another recorder is using this ledger" }
  }
}

// The locks keep nobody out of another folder that has taken the ledger's name.
fn Recording.check_ledger(self) {
  if not (io.stat(@books.folder) is some(found) and found.is_same_file(@locked_folder)) {
    fail Refusal {
      message: "the ledger was moved or replaced, so another recorder may be using it",
    }
  }
}

// The sample is on the disk when this returns.
pub fn Recording.add(edit self, interval: Sample) {
  // It only adds to the file, except that it may first cut off a torn end.
  claim never uses files except [
    files.read,
    io.make_folders,
    io.open_appender,
    io.Appender.cut_to,
    io.Appender.add,
    io.Appender.sync,
    io.Appender.into_bookmark,
  ]
  claim before io.Appender.cut_to(size: kept) {
    last io.File.read_all returned found and kept <= found.size and journal.is_torn(found[kept..])
  }

  claim if succeeds { io.Appender.add.calls.size == 1 }
  claim if succeeds {
    after io.Appender.add returned _ { io.Appender.sync returned _ }
  }

  day = time.date(interval.until)
  folder = @books.month_folder(day.year_month())
  @check_ledger()
  io.make_folders(folder)
  var log = io.open_appender("{folder}/{file_name(day)}", @bookmark.take())
  @check_ledger()  // It may have been replaced as the file was being opened.
  if log.change is not :same or @day != day {
    @writer = journal.Writer.new()
    log.cut_to(journal.whole_size(log.file.read_all()))
  }

  log.add(@writer.line(interval))
  log.sync()
  @day = day
  @bookmark = log.into_bookmark()
}

// The files of a month in which something was recorded.
pub type Month { month: time.YearMonth, folder: Path, names: List<Text> }

pub fn find_month(books: Ledger, month: time.YearMonth) -> Month {
  folder = books.month_folder(month)
  present = io.list_names(folder) catch io.Error { reason: :missing, .. } { [] }

  // Going by the calendar leaves out stray copies, which would be counted twice.
  days = month.first_day().through(month.last_day())
  names = days.map(day => file_name(day)).filter(name => present.has(name))
  if names.is_empty() { fail Refusal { message: "nothing was recorded in {month}" } }
  Month { month, folder, names }
}

fn file_name(day: time.Date) -> Text { "{day}.samples" }

// The state that a month's files were found in.
pub data Condition {
  sha256: Text,                   // of their whole lines, in order
  damaged_lines: Map<Text, Int>,  // by file, for those that have any
}

// Passes each sound sample to `visit`, in order. A recorder may be adding more meanwhile.
pub fn Month.read<E>(self, visit: fn(Sample) fails E | io.Error) -> Condition fails E | io.Error {
  var digest = sha256.Sha256.new(), damaged_lines = Map<Text, Int>()
  var reader = journal.Reader.new(@month)
  for name in @names {
    contents = io.read("{@folder}/{name}")
    digest.add(contents[..journal.whole_size(contents)])
    damaged = reader.read(contents, visit)
    if damaged > 0 { damaged_lines[name] = damaged }
  }

  Condition { sha256: codec.hex(digest.digest()), damaged_lines }
}
