// Sizes, rates and times, as a plan writes them and the report prints them.

// Any amount in a plan, and any total of them, has to be at most this, so that no count overflows.
pub const max_amount = 1_000_000_000_000_000_000
pub type Amount = Int where 0 <= it <= max_amount

data Unit { symbol: Text, worth: Int }

// Each list begins with its largest unit.
const decimal_sizes: List<Unit> = [
  Unit { symbol: "TB", worth: 1_000_000_000_000 },
  Unit { symbol: "GB", worth: 1_000_000_000 },
  Unit { symbol: "MB", worth: 1_000_000 },
  Unit { symbol: "kB", worth: 1000 },
  Unit { symbol: "B", worth: 1 },
]

const binary_sizes: List<Unit> = [
  Unit { symbol: "TiB", worth: 1 << 40 },
  Unit { symbol: "GiB", worth: 1 << 30 },
  Unit { symbol: "MiB", worth: 1 << 20 },
  Unit { symbol: "KiB", worth: 1 << 10 },
]

const rates: List<Unit> = [
  Unit { symbol: "Gbps", worth: 1_000_000_000 },
  Unit { symbol: "Mbps", worth: 1_000_000 },
  Unit { symbol: "kbps", worth: 1000 },
  Unit { symbol: "bps", worth: 1 },
]

const times: List<Unit> = [
  Unit { symbol: "d", worth: 86_400 },
  Unit { symbol: "h", worth: 3600 },
  Unit { symbol: "m", worth: 60 },
  Unit { symbol: "s", worth: 1 },
]

const number_chars = ascii_set("0123456789.")

// Reads a word such as 1.5MB. Returns none unless it comes to a whole number of the smallest unit.
fn parse_amount(word: Str, units: [Unit]) -> Amount? {
  symbol_at = word.skip(0, number_chars)
  unit = try units.first_where(each => each.symbol == word[symbol_at..])
  (whole, after_point) = word[..symbol_at].cut('.')
  fraction = after_point else ""
  digits = try "{whole}{fraction}".parse_digits(10)
  scale = try 10.checked_pow(fraction.size)
  amount = try digits.mul_div(unit.worth, scale, :floor)
  if digits.mul_div(unit.worth, scale, :ceiling) != amount { return none }
  Amount.of(amount)
}

pub fn parse_bytes(word: Str) -> Amount? {
  parse_amount(word, decimal_sizes) else parse_amount(word, binary_sizes)
}

pub fn parse_bits_per_second(word: Str) -> Amount? { parse_amount(word, rates) }

// Reads a time such as 90m or 1d2h30m, whose units go from large to small.
pub fn parse_seconds(word: Str) -> Amount? {
  var seconds: Amount = 0, at = 0
  for unit in times {
    symbol_at = word.skip(at, number_chars)
    if word[symbol_at..].starts_with(unit.symbol) {
      end = symbol_at + unit.symbol.size
      seconds = try Amount.of(seconds + try parse_amount(word[at..end], times))
      at = end
    }
  }

  if at > 0 and at == word.size { seconds } else { none }
}

// The size in the largest decimal unit that it fills, cut off after this many places.
fn decimal_size(bytes: Int, places: Int) -> Text {
  unit = decimal_sizes.first_where(each => each.worth <= bytes) else return "0B"
  fraction = "{unit.worth + bytes % unit.worth}"[1..].first_bytes(places).trim_end_chars("0")
  point = if fraction.is_empty() { "" } else { "." }
  "{bytes / unit.worth}{point}{fraction}{unit.symbol}"
}

pub fn rough_size(bytes: Int) -> Text { decimal_size(bytes, places: 1) }

// A size that reads back as the same number of bytes.
pub fn exact_size(bytes: Int) -> Text {
  decimal = decimal_size(bytes, places: 12)
  unit = binary_sizes.first_where(each => bytes % each.worth == 0) else return decimal
  binary = "{bytes / unit.worth}{unit.symbol}"
  if binary.size < decimal.size { binary } else { decimal }
}

// The time since the plan's start, as in 01:35:00, or 2d 01:35:00.
pub fn clock(seconds: Int) -> Text {
  days = if seconds >= 86_400 { "{seconds / 86_400}d " } else { "" }
  parts = [seconds / 3600 % 24, seconds / 60 % 60, seconds % 60]
  days + parts.map(part => part.zero_pad(2)).join(":")
}
