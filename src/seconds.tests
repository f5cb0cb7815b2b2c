expect parse("0") == 0
expect parse("757.25") == 757_250_000
expect parse("0.000001") == 1
expect parse("1000000000") == max_time
expect format(757_250_000) == "757.25"
expect format(100_000_000) == "100"
expect format(10) == "0.00001"

test "a time that is malformed, too fine or too large is refused" {
  word = each("", ".", "1.", ".5", "-1", "+1", "1.-5", "1e3", "1.2.3", "1.é", "0.0000001")
  expect parse(word) is none
  expect parse(each("1000000000.000001", "9223372036854.999999", "99999999999999999999")) is none
}

test "a time reads back as it was written" (time: Time) { expect parse(format(time)) == time }
