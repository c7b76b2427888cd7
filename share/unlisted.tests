test "a document's number is noticed, however it's written" {
  expect has_number(
    each(
      "No. 12345",
      "C01X00T47",
      "QQ 12 34 56 C",
      "123 - 45 - 67",
      "born 3/4/1990",
      "12\n345",
      "رقم ١٢٣٤٥٦",
      "１２３４５",
    )
  )
}

test "a year or a form's name isn't a document's number" {
  expect not has_number(each("", "Form I-94", "My P60 for 2024", "From 2019 to 2024"))
}

test "a date passes if its month is a word, or it has only four digits" {
  expect not has_number(each("Born 12 March 1990", "1/2/27"))
}

type Digit = Int where 0 <= it <= 9

test "five digits are noticed in any text, however they're spaced" (
  before: Text,
  after: Text,
  digits: [Digit; 5],
) {
  between: Str = each("", " ", "-", "/", ". ", " - ", "\t", "\u{a0}", "X", "X ")
  expect has_number(before + digits.map(digit => "{digit}").join(between) + after)
}
