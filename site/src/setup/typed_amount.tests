fn hundredths(text: Str) -> Int? { TypedAmount.read(text)?.amount.units }

test "whatever the page writes, it reads back" (amount: Amount) {
  expect TypedAmount.read("{TypedAmount { amount }}")?.amount == amount
}

type Part = Int where 1 <= it <= 200

test "a fraction is rounded to the nearest hundredth" (whole: u8, above: Part, below: Part) {
  found = hundredths("{whole} {above}/{below}") else panic("it should be read")
  expect 2 * (found * below - 100 * (Int(whole) * below + above)).abs() <= below
  expect hundredths("{above}/{below}") == found - 100 * Int(whole)
}

test "an amount can be spelled in several ways" {
  (text, expected) = each(
    ("½", 50),
    ("1 ½", 150),
    ("2⅓", 233),
    ("⅛", 13),
    ("1\u{2044}4", 25),
    ("3/2", 150),
    (".5", 50),
    ("1,5", 150),
    ("1,200", 120_000),
    ("1,200.5", 120_050),
    ("1,200½", 120_050),
    ("１２", 1200),
    ("99999", 9_999_900),
  )
  expect hundredths(text) == expected
}

test "what isn't an amount is refused" {
  text = each(
    "",
    ".",
    "0",
    "1/0",
    "0/4",
    "1/201",
    "-1/2",
    "-1 3/2",
    "1 -1/2",
    "1.5 1/2",
    "1 2",
    "½1",
    "1/2/3",
    "1.200",
    "0,500",
    "12,34,567",
    "99999½",
    "9223372036854775807/1",
    "1/99999999999999999999",
  )
  expect hundredths(text) is none
}
