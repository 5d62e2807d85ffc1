test "a Luhn check counts ASCII digits, from the right, and needs two" {
  expect Check.luhn.passes(
    each("4111 1111 1111 1111", "378282246310005", "79927398713", "18", "00", "x5-9y", "1٤8")
  )
}

test "a mistyped or short number fails the Luhn check" {
  expect not Check.luhn.passes(each("4111111111111112", "79927398731", "81", "0", "A-0", "٠٠", ""))
}

test "a valid IBAN may have spaces anywhere" {
  expect Check.iban.passes(
    each(
      "DE89 3704 0044 0532 0130 00",
      " G B8 2WEST12345698765432 ",
      "NO9386011117947",
      "MT84MALT011000012345MTLCAST001S",
    )
  )
}

test "a mistyped or oddly written IBAN isn't valid" {
  expect not Check.iban.passes(
    each(
      "GB83WEST12345698765432",
      "gb82WEST12345698765432",
      "GB82west12345698765432",
      "GB82-WEST12345698765432",
      "GB82\u{a0}WEST12345698765432",
      "GB82",
      "",
    )
  )
}

test "an account of 11 to 30 characters has one pair of check digits, from 02 to 98" {
  size = each(10, 11, 30, 31)
  var seen = List<Int>()
  for account in 0..97 {
    for digits in 0..100 {
      if Check.iban.passes("DE{digits.zero_pad(2)}{account.zero_pad(size)}") { seen.push(digits) }
    }
  }

  expect seen.sorted() == List.filled_by(if 11 <= size <= 30 { 97 } else { 0 }, at => 2 + at)
}

test "a country is two leading capitals that a digit follows" {
  expect Check.iban.kept_size("DE8") == 2 and Check.iban.kept_size(" D E 8x") == 4
  expect Check.iban.kept_size(each("", "DE", "DE ", "DEU8", "De89", "D89", "DE-89", "-DE89")) == 0
  expect Check.luhn.kept_size("DE89") == 0
}

test "mending an IBAN changes only its check digits" {
  expect mend_iban("DE00 3704 0044 0532 0130 00") == "DE89 3704 0044 0532 0130 00"
  expect mend_iban(" G B 9 9WEST12345698765432") == " G B 8 2WEST12345698765432"
}
