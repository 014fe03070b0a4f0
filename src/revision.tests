test "a revision reads back as it was saved, but only under its own name" (issued: Revision) {
  saved = issued.encode()
  expect decode(saved, issued.month, issued.number) == issued
  expect decode(saved, issued.month, issued.number +% 1) is none
  other_month = time.YearMonth { ..issued.month, month: issued.month.month % 12 + 1 }
  expect decode(saved, other_month, issued.number) is none
}

type Harm = change(u8) | insert(u8) | remove | cut

test "any harm to a revision's file is noticed" (issued: Revision, place: u32, harm: Harm) {
  saved = issued.encode().into_bytes()
  at = place % saved.size
  var harmed = copy saved
  match harm {
    :change(byte) => harmed[at] = byte
    :insert(byte) => harmed.insert(at, byte)
    :remove => _ = harmed.remove(at)
    :cut => harmed.truncate(at)
  }

  expect (decode(harmed, issued.month, issued.number) is none) == (harmed != saved)
}
