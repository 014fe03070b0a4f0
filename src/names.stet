// Hides the names of other clients and their campaigns in free text that a client will read.
import unicode
import ./campaigns { Catalog, overhead }

pub table Kind | stand_in: Str {
  campaign     | "[another campaign]"
  client       | "[another client]"
}

data Name { text: Text, kind: Kind, client: Text }

type WordCount = Int where it >= 1

// They're looked up by their words, so that reading a text doesn't take longer with more clients.
pub type Names {
  by_words: Map<List<Text>, List<Name>> = Map(),
  word_counts: Set<WordCount> = Set(),
}

// The catalog says whose each campaign is. `clients` may have some that have no campaign in it.
pub fn Names.new(catalog: Catalog, clients: Set<Text>) -> Names {
  var names = Names {}
  for campaign, client in catalog.clients {
    names.add(Name { text: campaign, kind: :campaign, client })
  }

  for client in clients { names.add(Name { text: client, kind: :client, client }) }
  names
}

fn Names.add(edit self, take name: Name) {
  keys = words_in(name.text).map(word => word.key)
  if keys.is_empty() { return }
  @word_counts.add(keys.size)
  @by_words.get_or_insert(keys, []).push(name)
}

// Returns `text` with a stand-in for each name that isn't this client's.
pub fn Names.hide_others(self, client: Str, text: Str) -> Text {
  var shown = "", done = 0, own_until = 0
  for mention in @mentions_in(text) {
    kind = mention.foreign_kind(client, text) else {
      own_until = max(own_until, mention.until)
      continue
    }

    // It may be just a part of one of the client's own names, as soda is of soda-light.
    if mention.until <= own_until { continue }

    // Names that overlap get one stand-in.
    if mention.from >= done { shown.add("{text[done..mention.from]}{kind.stand_in}") }
    done = max(done, mention.until)
  }

  shown + text[done..]
}

// A place in a text, and the names that it could mean.
data Mention { from: Int, until: Int, names: List<Name> }

// Returns them from left to right. Of those that start together, the longest is first.
fn Names.mentions_in(self, text: Str) -> List<Mention> {
  words = words_in(text)
  keys = words.map(word => word.key)
  var mentions = List<Mention>()
  for first, word in words {
    for count in @word_counts {
      if count > words.size - first { continue }
      names = @by_words.get(keys[first..first + count]) else continue
      mentions.push(Mention { from: word.from, until: words[first + count - 1].until, names })
    }
  }

  mentions.sorted_by(mention => (mention.from, -mention.until))
}

// Returns none if the client may see it. Where names differ only in case, the spelling decides.
fn Mention.foreign_kind(self, client: Str, text: Str) -> Kind? {
  written = text[@from..@until]
  spelled = @names.filter(name => name.text == written)
  if written == overhead or spelled.any(name => name.client == client) { return none }
  (spelled + @names).first_where(name => name.client != client)?.kind
}

data Word { from: Int, until: Int, key: Text }

// A word is a run of digits and letters that have a case, or any other visible character by itself.
// So a name is found before 's, in a path, and in a script that puts no spaces between its words.
fn words_in(text: Str) -> List<Word> {
  var spans = List<(Int, Int)>(), at = 0, is_in_run = false
  for character in unicode.graphemes(text) {
    first = character.char_list()[0]
    until = at + character.size
    joins = unicode.is_upper(first) or unicode.is_lower(first) or unicode.is_digit(first)
    if is_in_run and joins {
      spans[spans.size - 1].1 = until
    } else if not unicode.trim(character).is_empty() and not unicode.is_default_ignorable(first) {
      spans.push((at, until))
    }

    at = until
    is_in_run = joins
  }

  spans.map(((from, until)) => Word { from, until, key: unicode.name_key(text[from..until]) })
}
