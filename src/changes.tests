fn charges(items: [(Str, Str, Cents)]) -> Charges {
  Charges { items: items.map(((client, campaign, amount)) => Item { client, campaign, amount }) }
}

fn in_words(rows: [Row]) -> List<Text> {
  rows.map(row => "{row.client}/{row.campaign} +{row.change.debit()} -{row.change.credit()}")
}

test "a campaign that changed client has a row under each, and a client's campaigns are netted" {
  compared = Comparison {
    before: charges([("Stride", "boots", 330), ("Fizz", "soda", 370), ("Fizz", "cola", 100)]),
    after: charges([("Pop", "soda", 220), ("Fizz", "cola", 110), ("Stride", "boots", 330)]),
  }

  expect in_words(compared.by_campaign())
    == ["Fizz/cola +10 -0", "Fizz/soda +0 -370", "Pop/soda +220 -0", "Stride/boots +0 -0"]
  expect in_words(compared.by_client()) == ["Fizz/ +0 -360", "Pop/ +220 -0", "Stride/ +0 -0"]
  expect compared.for_client("Fizz") == Change { before: 470, after: 110 }
  expect compared.for_client("Leaf") == Change {}
}

test "a share of nothing is listed, and a client called overhead isn't overhead" {
  after = Charges { ..charges([("overhead", "soda", 5), ("Fizz", "cola", 0)]), overhead: 7 }
  compared = Comparison { before: Charges {}, after }
  expect in_words(compared.by_client()) == ["Fizz/ +0 -0", "overhead/ +5 -0"]
  expect compared.for_client("overhead").after == 5 and compared.for_overhead().after == 7
}
