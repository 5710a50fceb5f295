test "sizes and rates" {
  expect parse_bytes("1.5MB") == 1_500_000 and parse_bytes("0.5KiB") == 512
  expect parse_bits_per_second("9.6kbps") == 9600
  expect parse_bytes("1000000TB") == max_amount
  expect parse_bytes(each("", "12", "MB", ".MB", "1.5B", "-1B", "1mb", "1.2.3kB", "1Mbps")) is none
  expect parse_bytes(each("1000001TB", "99999999999999999999B")) is none
}

test "times" {
  expect parse_seconds("1d2h3m4s") == 93_784
  expect parse_seconds("95m") == 5700 and parse_seconds("1.5h") == 5400
  expect parse_seconds("0s") == 0
  expect parse_seconds(each("", "5", "m", "1m1h", "1m1m", "1h5", "0.5s", "5ms", "1é")) is none
}

test "printing" {
  expect [0, 999, 1000, 1_299_999].map(rough_size) == ["0B", "999B", "1kB", "1.2MB"]
  expect [0, 1_024_000, 64 << 20, 1_050_001].map(exact_size)
    == ["0B", "1.024MB", "64MiB", "1.050001MB"]
  expect [0, 5700, 93_784].map(clock) == ["00:00:00", "01:35:00", "1d 02:03:04"]
}

test "an exact size reads back" (bytes: Amount) { expect parse_bytes(exact_size(bytes)) == bytes }
