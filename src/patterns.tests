import ./numbers

fn best_of(format: Str, value: Str) -> Text? {
  texts = format.split('|').list()
  texts[try find_best(texts.filter_map(Pattern.parse), value, numbers.kept_zero(value).size)]
}

test "a pattern has one star and at least one other character" {
  expect Pattern.parse("C -*?") == Pattern { start: "C -", end: "?" }
  expect Pattern.parse(each("", "*", "C-", "**", "*@*", "a*b*")) is none
}

test "a pattern's characters are literal, and its two ends can't overlap" {
  expect best_of("C-*", "C-1") == "C-*" and best_of("C-*", "c-1") is none
  expect best_of("?*", "?1") == "?*" and best_of("?*", "a1") is none
  expect best_of("ab*bc", each("abc", "abbc")) is none and best_of("ab*bc", "abbbc") == "ab*bc"
}

test "a star has to cover something that's replaced" {
  expect best_of("C-*", each("C-", "C--", "C- —")) is none
  expect best_of("C-*", "C-é") == "C-*"
  expect best_of("C-1*|C-*", "C-1") == "C-*"
  expect best_of("*7", each("07", "-07")) is none and best_of("*7", each("17", "007")) == "*7"
}

test "the pattern that fixes the most characters wins, and then the longer start" {
  (winner, loser, value) = each(
    ("*.co.uk", "*.uk", "a@b.co.uk"),
    ("*345", "12*", "12345"),
    ("12*", "1*5", "12345"),
    ("1*5", "*45", "12345"),
    ("*45", "王*", "王345"),
  )
  expect best_of(each("{winner}|{loser}", "{loser}|{winner}"), value) == winner
}
