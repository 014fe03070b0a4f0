// The folder that holds all that the meter knows:
//
//     campaigns.json               the campaigns and their project folders
//     recorder.lock                locked by the recorder that's running, as the folder is
//     2027-01/2027-01-07.samples   the intervals that ended on that day, in UTC
//     2027-01/corrections.json     that month's corrections
//     issued/2027-01/1.revision    its statement as first issued, kept apart from the measurements
import io
import json
import time
import ./campaigns { Catalog }
import ./corrections { Corrections }
import ./refusal { Refusal }
import ./revision { Revision }

pub data Ledger { folder: Path }

pub fn Ledger.month_folder(self, month: time.YearMonth) -> Path { "{@folder}/{month}" }

fn Ledger.catalog_file(self) -> Path { "{@folder}/campaigns.json" }

pub fn Ledger.catalog(self) -> Catalog {
  decode_catalog(io.read(@catalog_file()) catch io.Error { reason: :missing, .. } {
    return Catalog {}
  })
}

// Saves all of a change or none of it, while other runs wait.
pub fn Ledger.change_catalog(self, change: fn(edit Catalog) fails Refusal) {
  // A change of folders reassigns use too, so it mustn't touch the measurements either.
  claim never uses files except [io.make_folders, io.update]
  claim before io.update(path: updated) { updated.bytes == @catalog_file().bytes }

  io.make_folders(@folder)
  io.update(@catalog_file(), contents => {
    var catalog = if contents is some(saved) { decode_catalog(saved) } else { Catalog {} }
    change(edit catalog)
    json.encode(catalog).into_bytes()
  })
}

fn decode_catalog(saved: [u8]) -> Catalog {
  json.decode_saved<Catalog>(saved) catch e {
    fail Refusal { message: "campaigns.json is damaged: {e}" }
  }
}

fn Ledger.corrections_file(self, month: time.YearMonth) -> Path {
  "{@month_folder(month)}/corrections.json"
}

pub fn Ledger.corrections(self, month: time.YearMonth) -> Corrections {
  saved = io.read(@corrections_file(month)) catch io.Error { reason: :missing, .. } {
    return Corrections.new()
  }

  decode_corrections(saved)
}

pub fn Ledger.change_corrections(
  self,
  month: time.YearMonth,
  change: fn(edit Corrections) fails Refusal,
) {
  // It writes the month's file of corrections, and no other.
  claim never uses files except [io.update]
  claim before io.update(path: updated) { updated.bytes == @corrections_file(month).bytes }

  io.update(@corrections_file(month), contents => {
    var all = if contents is some(saved) { decode_corrections(saved) } else { Corrections.new() }
    change(edit all)
    json.encode(all).into_bytes()
  })
}

fn decode_corrections(saved: [u8]) -> Corrections {
  json.decode_saved<Corrections>(saved) catch e {
    fail Refusal { message: "corrections.json is damaged: {e}" }
  }
}

fn Ledger.issued_folder(self, month: time.YearMonth) -> Path { "{@folder}/issued/{month}" }

fn Ledger.revision_file(self, month: time.YearMonth, number: Int) -> Path {
  "{@issued_folder(month)}/{revision_name(number)}"
}

fn revision_name(number: Int) -> Text { "{number}.revision" }

fn revision_number(name: Str) -> Int? {
  number = try name.cut('.').0.to_int()
  if number >= 1 and name == revision_name(number) { number } else { none }
}

pub fn Ledger.revision(self, month: time.YearMonth, number: Int) -> Revision {
  saved = io.read(@revision_file(month, number)) catch io.Error { reason: :missing, .. } {
    fail Refusal { message: "there's no revision {number} of {month}" }
  }

  revision.decode(saved, month, number)
    else fail Refusal { message: "revision {number} of {month} is damaged" }
}

// Returns none if the month was never issued. An earlier revision never stands in for a damaged
// one.
pub fn Ledger.latest_revision(self, month: time.YearMonth) -> Revision? {
  @revision(month, try @revision_numbers(month).max())
}

fn Ledger.revision_numbers(self, month: time.YearMonth) -> List<Int> {
  names = io.list_names(@issued_folder(month)) catch io.Error { reason: :missing, .. } { [] }
  names.filter_map(name => revision_number(name))
}

// Returns the clients of this revision, and of each earlier one that can be read.
pub fn Ledger.clients_up_to(self, latest: Revision) -> Set<Text> {
  var clients = Set.of(latest.by_client.keys())
  for number in @revision_numbers(latest.month) {
    if number >= latest.number { continue }
    earlier = @revision(latest.month, number) catch _ { continue }  // It mustn't stop later ones.
    clients.extend(earlier.by_client.keys())
  }

  clients
}

// Saves all of it or none. Returns false if its number is taken.
pub fn Ledger.add_revision(self, issued: Revision) -> Bool {
  // It only makes a new file, so it can replace neither a revision nor any measurements.
  claim never uses files except [io.make_folders, io.save_new]
  claim if succeeds and result { io.save_new returned _ }

  // If an interrupted run has left them unsynced, one call would only make up for the inner one.
  io.make_folders("{@folder}/issued")
  io.make_folders(@issued_folder(issued.month))

  file = @revision_file(issued.month, issued.number)
  io.save_new(file, issued.encode()) catch io.Error { reason: :exists, .. } { return false }
  true
}
