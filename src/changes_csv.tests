import csv
import ./changes { Charges, Item }

test "no name runs as a formula or breaks a row, and amounts have no separators" {
  (client, shown) = each(
    ("=1+1", "'=1+1"),
    ("@SUM(A1)", "'@SUM(A1)"),
    ("Fizz, \"Pop\" & Co", "Fizz, \"Pop\" & Co"),
    ("Fizz\n\u{1b}[2J", "Fizz\u{fffd}\u{fffd}[2J"),
  )

  after = Charges { items: [Item { client, campaign: "-A1", amount: 123_456_789 }] }
  printed = text_of(Comparison { before: Charges { overhead: 5 }, after })
  expect csv.rows(printed, ',')[1..] == [
    [shown, "'-A1", "0.00", "1234567.89", "1234567.89", "0.00"],
    ["", "overhead", "0.05", "0.00", "0.00", "0.05"],
  ]
}
