// The folder that holds all that the meter knows:
//
//     campaigns.json               the campaigns and their project folders
//     recorder.lock                held by the recorder that's running
//     2027-01/2027-01-07.samples   the intervals that ended on that day, in UTC
//     2027-01/corrections.json     that month's corrections
import io
import json
import time
import ./campaigns { Catalog }
import ./corrections { Corrections }
import ./refusal { Refusal }

pub data Ledger { folder: Path }

pub fn Ledger.month_folder(self, month: time.YearMonth) -> Path { "{@folder}/{month}" }

fn Ledger.catalog_file(self) -> Path { "{@folder}/campaigns.json" }

pub fn Ledger.catalog(self) -> Catalog {
  decode_catalog(io.read(@catalog_file()) catch io.Error { reason: :missing, .. } {
    return Catalog {}
  })
}

// Saves all of a change or none of it, while other runs wait.
pub fn Ledger.change_catalog(self, change: fn(edit Catalog) fails Refusal) {
  // A change of folders reassigns use too, so it mustn't touch the measurements either.
  claim never uses files except [io.make_folders, io.update]
  claim before io.update(path: updated) { updated.bytes == @catalog_file().bytes }

  io.make_folders(@folder)
  io.update(@catalog_file(), contents => {
    var catalog = if contents is some(saved) { decode_catalog(saved) } else { Catalog {} }
    change(edit catalog)
    json.encode(catalog).into_bytes()
  })
}

fn decode_catalog(saved: [u8]) -> Catalog {
  json.decode_saved<Catalog>(saved) catch e {
    fail Refusal { message: "campaigns.json is damaged: {e}" }
  }
}

fn Ledger.corrections_file(self, month: time.YearMonth) -> Path {
  "{@month_folder(month)}/corrections.json"
}

pub fn Ledger.corrections(self, month: time.YearMonth) -> Corrections {
  saved = io.read(@corrections_file(month)) catch io.Error { reason: :missing, .. } {
    return Corrections.new()
  }

  decode_corrections(saved)
}

pub fn Ledger.change_corrections(
  self,
  month: time.YearMonth,
  change: fn(edit Corrections) fails Refusal,
) {
  // It writes the month's file of corrections, and no other.
  claim never uses files except [io.update]
  claim before io.update(path: updated) { updated.bytes == @corrections_file(month).bytes }

  io.update(@corrections_file(month), contents => {
    var all = if contents is some(saved) { decode_corrections(saved) } else { Corrections.new() }
    change(edit all)
    json.encode(all).into_bytes()
  })
}

fn decode_corrections(saved: [u8]) -> Corrections {
  json.decode_saved<Corrections>(saved) catch e {
    fail Refusal { message: "corrections.json is damaged: {e}" }
  }
}
