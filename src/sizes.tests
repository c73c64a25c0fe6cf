fn bytes_in(text: Str) -> Text? { (try OutputLimit.read(text)).text() }

test bytes_in {
  "1"                     => "1"
  "007"                   => "7"
  "1K"                    => "1024"
  "3M"                    => "3145728"
  "5G"                    => "5368709120"
  "17179869184G"          => "18446744073709551616"
  "99999999999999999999K" => "102399999999999999998976"
}

test "anything else is refused" {
  text = each("", "0", "00G", "K", "-1", "+5", "1.5M", "1e3", "10k", "5MB", "1T", "1KK", "1 K")
  expect bytes_in(text) is none
  expect bytes_in(each(" 1", "1\n", "1,024", "1_000", "0x10", "٣")) is none
}

test "a size may have any number of digits" {
  digits = "9".repeat(6000)
  expect bytes_in(digits) == digits
}

fn file_size_of(text: Str) -> Size? {
  (OutputLimit.read(text) else panic("it's a size")).file_size()
}

test file_size_of {
  "10"                   => 10
  "5G"                   => 5_368_709_120
  "72057594037927936"    => 72_057_594_037_927_936
  "72057594037927937"    => none
  "18446744073709551617" => none
}
