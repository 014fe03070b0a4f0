// Returns `text` as Fizz reads it, given these campaigns beside Fizz's soda and Stride's boots.
fn for_fizz(text: Str, more: [(Str, Str)] = []) -> Text {
  var catalog = Catalog {}
  catalog.register("soda", "Fizz")
  catalog.register("boots", "Stride")
  for (campaign, client) in more { catalog.register(campaign, client) }
  Names.new(catalog, Set.of(catalog.clients.values())).hide_others("Fizz", text)
}

test "another's name is hidden in any case, and beside any punctuation" {
  expect for_fizz("Stride's, not Fizz's") == "[another client]'s, not Fizz's"
  expect for_fizz("soda, boots") == "soda, [another campaign]"
  expect for_fizz("BOOTS in /jobs/boots/boots_v2.mov")
    == "[another campaign] in /jobs/[another campaign]/[another campaign]_v2.mov"
}

test "text that names nobody else is left as it is" {
  text = each("", "  It reboots\tSODA  ", "boots2 strides", "bootsé", "Half was overhead")
  expect for_fizz(text) == text
}

test "a name is found however it's spaced or its accents are typed, and in any script" {
  (client, text) = each(
    ("Acme & Co.", "acme&co."),
    (" Big Shoe\u{200e}", "BIG\u{a0} shoe"),
    ("Café", "CAFE\u{301}"),
    ("東芝", "東芝"),
    ("+++", "+++"),
  )

  expect for_fizz("は{text}の", [("tea", client)]) == "は[another client]の"
}

test "another's name is left only where it's wholly inside one of the client's own" {
  more = [("boots-ad", "Fizz"), ("soda-light", "Fizz Ltd"), ("ad-hoc", "Stride")]
  expect for_fizz("Boots-ad, boots", more) == "Boots-ad, [another campaign]"
  expect for_fizz("soda-light for Fizz Ltd", more) == "[another campaign] for [another client]"
  expect for_fizz("boots-ad-hoc", more) == "boots-[another campaign]"
}

test "names that overlap are hidden together" {
  expect for_fizz("big red shoe!", [("tea", "Big Red"), ("ale", "Red Shoe")]) == "[another client]!"
}

test "the spelling decides between names that differ only in case" {
  more = [("Soda", "Stride"), ("stride", "Stride"), ("tea", "overhead")]
  expect for_fizz("soda Soda SODA", more) == "soda [another campaign] [another campaign]"
  expect for_fizz("Stride stride overhead", more) == "[another client] [another campaign] overhead"
}

test "overhead is shown, even if a client is called that" {
  name = each("overhead", "overhead\r")
  expect for_fizz(name, [("tea", name)]) == name
}

test "whatever is around another's name, it's hidden" (before: Text, after: Text) {
  shown = for_fizz("{before} boots, Stride {after}")
  expect shown.contains(" [another campaign], [another client] ")
}

test "whatever a client is called, others don't see it and it does" (name: Text) {
  names = Names.new(Catalog {}, Set.of([name]))
  expect names.hide_others(name, name) == name
  if words_in(name) is [word] and name[word.from..word.until] == overhead {
    expect names.hide_others("not {name}", name) == name
  } else if name.bytes.any(byte => byte.is_letter()) {
    shown = names.hide_others("not {name}", name).replace("[another client]", "")
    expect not shown.bytes.any(byte => byte.is_letter())
  }
}
