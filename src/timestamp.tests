expect parse("0:00:00") == 0
expect parse("01:02:03") == 3723
expect parse("1:2:3") == 3723
expect parse("100:59:59") == 363_599
expect parse("999999999:59:59") == 3_599_999_999_999
expect format(363_599) == "100:59:59"
expect format(61) == "0:01:01"

test "minutes and seconds are under 60" {
  expect parse(each("0:60:00", "0:00:60", "0:99:99", "0:100:00")) is none
}

test "nothing but three numbers is accepted" {
  expect parse(each("", "90", "1:30", "1:2:3:4", "::", "1::3", "1:2:", ":2:3")) is none
  expect parse(each("-1:00:00", "+1:00:00", "1:-0:00", "1:00:00.5", "1: 2:3", "a:00:00")) is none
}

test "too many hours are refused, and don't overflow" {
  expect parse(each("1000000000:00:00", "99999999999999999999:00:00")) is none
}

test "a printed time reads back" (time: Seconds) { expect parse(format(time)) == time }
