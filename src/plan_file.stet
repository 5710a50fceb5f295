// Reads a plan's text, whose format README.md describes.
import ./link { Contact, Period }
import ./packet { PacketSize }
import ./plan { Instrument, Plan, least_size_of }
import ./schedule { Observation, Rate, Schedule }
import ./spans { Span }
import ./store { Mode }
import ./units { Amount }

pub data Mistake { line: Int?, message: Text }

// A short line can ask for any number of repeats, so these limit what a plan costs to run. The
// first two keep it within a few GB of memory, and the last keeps one simulation within a few
// hours.
const max_windows = 10_000_000             // Observations, contacts and fades.
const max_contact_rows = 2_000_000         // The report has one for each store in each contact.
const max_store_seconds = 100_000_000_000  // Each store is simulated in each second of contact.

// A mistake in the line that's being read.
data Problem { message: Text }

fn problem(message: Str) -> Problem { Problem { message } }

// The words after a line's command and name. A flag's value is empty.
type Fields { values: Map<Text, Text> }

fn Fields.parse(words: [Str], keys: [Text], flags: [Str] = []) -> Fields {
  var values = Map<Text, Text>(), at = 0
  while at < words.size {
    word = words[at]
    if values.has(word) { fail problem("`{word}` is given twice") }
    if flags.has(word) {
      values[word] = ""
      at += 1
    } else if keys.has(word) {
      values[word] = words.get(at + 1) else fail problem("`{word}` needs a value")
      at += 2
    } else {
      known = keys + flags.map(flag => "{flag}")
      fail problem("didn't expect `{word}`; this line can have: {known.join(", ")}")
    }
  }

  Fields { values }
}

fn Fields.has(self, key: Str) -> Bool { @values.has(key) }

fn Fields.amount(self, key: Str, parse: fn(Str) -> Amount?, expected: Str) -> Amount {
  word = @values.get(key) else fail problem("`{key}` is missing")
  parse(word) else fail problem("`{key}` needs {expected}, and not `{word}`")
}

fn Fields.bytes(self, key: Str) -> Amount {
  @amount(key, units.parse_bytes, "a size in whole bytes, such as 512B, 1.5GB or 64MiB")
}

fn Fields.seconds(self, key: Str) -> Amount {
  @amount(key, units.parse_seconds, "a time in whole seconds, such as 0s, 95m or 1d2h30m")
}

fn Fields.count(self, key: Str) -> Amount {
  @amount(key, word => Amount.of(try word.parse_digits(10)), "a whole number")
}

fn Fields.rate(self) -> Rate {
  rate = @amount("rate", units.parse_bits_per_second, "a rate such as 9600bps or 1.5Mbps")
  Rate.of(rate) else fail problem("`rate` can't be zero")
}

fn Fields.report_period(self) -> Period? {
  if not @has("reports") { return none }
  Period.of(@seconds("reports")) else fail problem("`reports` can't be zero")
}

fn Fields.least(self) -> Int? {
  if not @has("least") { return none }
  least = @bytes("least")
  if least == 0 { fail problem("`least` can't be zero") }
  least
}

// The keys that give a line's times.
const window_keys: List<Text> = ["at", "for"]
const repeat_keys: List<Text> = ["every", "times"]

// All the keys of each line that has times, in the order that a message lists them.
const fade_keys = window_keys + repeat_keys
const observation_keys = window_keys + ["rate"] + repeat_keys
const contact_keys = observation_keys + ["reports", "delay"]

// The times that `at` and `for` give, and `every` and `times` repeat. If there would be more than
// `room` of them, it fails before it makes any.
fn Fields.windows(self, room: Int) -> List<Span> {
  claim if succeeds { 1 <= result.size <= room }

  start = @seconds("at")
  length = @seconds("for")
  if length == 0 { fail problem("`for` can't be zero") }

  is_repeated = @has("every") or @has("times")
  period = if is_repeated { @seconds("every") } else { length }
  count = if is_repeated { @count("times") } else { 1 }
  if count == 0 { fail problem("`times` can't be zero") }
  if period < length { fail problem("`every` can't be shorter than `for`") }
  if count > units.max_amount / period { fail problem("the repeats go on too long to count") }
  if count > room {
    fail problem(
      "a plan can have at most {max_windows.with_commas()} observations, contacts and fades"
    )
  }

  List.filled_by(count, i => Span { start: start + i * period, end: start + i * period + length })
}

data Numbered<T> { line: Int, item: T }

data StoreDraft {
  mode: Mode,
  size: Amount,
  least: Int?,
  packet_size: PacketSize,
  observations: List<Numbered<Observation>> = [],
}

type Draft {
  stores: Map<Text, StoreDraft> = Map(),
  contacts: List<Numbered<Contact>> = [],
  fades: List<Span> = [],
  total_memory: Amount = 0,
  total_bits: Amount = 0,
  window_count: Int = 0,
  contact_seconds: Int = 0,
}

// Makes the line's windows, and counts them toward the plan's limit.
fn Draft.make_windows(edit self, fields: Fields) -> List<Span> {
  times = fields.windows(room: max_windows - @window_count)
  @window_count += times.size
  times
}

// A new store or a new contact can each be what takes the plan past these limits.
fn Draft.check_contact_limits(self) {
  store_count = max(@stores.size, 1)
  if @contacts.size > max_contact_rows / store_count {
    fail problem("the contacts times the stores can be at most {max_contact_rows.with_commas()}")
  }

  if @contact_seconds > max_store_seconds / store_count {
    limit = max_store_seconds.with_commas()
    fail problem("the seconds of contact times the stores can be at most {limit}")
  }
}

fn Draft.add_store(edit self, name: Str, words: [Str]) {
  if @stores.has(name) { fail problem("there's already a store named `{name}`") }
  if @stores.size == packet.source_count {
    fail problem("a packet's header can only tell {packet.source_count} stores apart")
  }

  fields = Fields.parse(words, ["size", "packet", "least"], flags: ["protected", "overwrite"])
  size = fields.bytes("size")
  packet_size = PacketSize.of(fields.bytes("packet"))
    else fail problem("`packet` has to be from {packet.min_size}B to {packet.max_size}B")
  if size < packet_size { fail problem("the store is too small for one packet") }
  if fields.has("protected") == fields.has("overwrite") {
    fail problem("a store has to say either `protected` or `overwrite`")
  }

  least = fields.least()
  @total_memory = Amount.of(@total_memory + size) else fail problem("too much memory to count")
  mode: Mode = if fields.has("protected") { :protected } else { :overwrite }
  @stores[name] = StoreDraft { mode, size, least, packet_size }
  @check_contact_limits()
}

fn Draft.count_bits(edit self, times: [Span], rate: Rate) {
  for time in times {
    if time.size() > (units.max_amount - @total_bits) / rate {
      fail problem("the plan has too much data to count")
    }

    @total_bits += time.size() * rate
  }
}

fn Draft.add_observations(edit self, line: Int, name: Str, words: [Str]) {
  fields = Fields.parse(words, observation_keys)
  (times, rate) = (@make_windows(fields), fields.rate())
  @count_bits(times, rate)
  edit target = @stores.get(name) else fail problem("no store named `{name}` comes before this")
  for time in times {
    target.observations.push(Numbered { line, item: Observation { time, rate } })
  }
}

fn Draft.add_contacts(edit self, line: Int, station: Str, words: [Str]) {
  if station == "no-uplink" { fail problem("the station's name is missing") }
  fields = Fields.parse(words, contact_keys, flags: ["no-uplink"])
  (times, rate) = (@make_windows(fields), fields.rate())
  @count_bits(times, rate)
  has_uplink = not fields.has("no-uplink")
  delay = if fields.has("delay") { fields.seconds("delay") } else { 0 }
  report_period = fields.report_period()
  if report_period is not none and not has_uplink {
    fail problem("a contact with `no-uplink` can't have `reports`")
  }

  for time in times {
    item = Contact { station, time, rate, has_uplink, delay, report_period }
    @contacts.push(Numbered { line, item })
    @contact_seconds += time.size()
  }

  @check_contact_limits()
}

fn Draft.add_fades(edit self, words: [Str]) {
  times = @make_windows(Fields.parse(words, fade_keys))
  @fades.append(times)
}

// An editor may show each of these as a line's end, so a comment mustn't run on past one.
const other_line_breaks: List<Text> = ["\r", "\u{b}", "\u{c}", "\u{85}", "\u{2028}", "\u{2029}"]

fn Draft.add_line(edit self, line: Int, bytes: [u8]) {
  if other_line_breaks.any(each => bytes.trim().contains(each)) {
    fail problem("a line has to end with LF or CR LF")
  }

  text = bytes.cut('#').0.utf8() else fail problem("this isn't UTF-8 text")
  words = text.words().list()
  if words.any(word => word.char_list().any(char => char.is_unsafe_to_print())) {
    fail problem("there's a control character here")
  }

  match words {
    [] => {}
    ["store", name, ..] => @add_store(name, words[2..])
    ["observe", name, ..] => @add_observations(line, name, words[2..])
    ["contact", station, ..] => @add_contacts(line, station, words[2..])
    ["fade", ..] => @add_fades(words[1..])
    else => fail problem("expected `store NAME`, `observe NAME`, `contact STATION` or `fade`")
  }
}

// Any later store adds to the memory, so this has to wait for the last line.
fn Draft.check_least_sizes(self) {
  var total: i128 = 0  // Ten least sizes can be too much for an Int.
  for _, each in @stores { total += least_size_of(each.least, each.packet_size) }
  if total <= @total_memory { return }

  needed = if Amount.of(total) is some(bytes) { units.exact_size(bytes) } else { "{total}B" }
  memory = units.exact_size(@total_memory)
  message = "the stores' least sizes add up to {needed}, but the memory is only {memory}"
  fail Mistake { line: none, message }
}

// Sorts the entries by time, and fails if two of them overlap.
fn in_order<T: Copy>(entries: [Numbered<T>], kind: Str, time_of: fn(T) -> Span) -> List<T> {
  sorted = entries.sorted_by(entry => time_of(entry.item).start)
  for i in 1..sorted.size {
    start = time_of(sorted[i].item).start
    if start < time_of(sorted[i - 1].item).end {
      message = "at {units.clock(start)}, this overlaps the {kind} on line {sorted[i - 1].line}"
      fail Mistake { line: sorted[i].line, message }
    }
  }

  sorted.map(entry => entry.item)
}

fn merge_overlaps(fades: [Span]) -> List<Span> {
  var merged = List<Span>()
  for fade in fades.sorted_by(each => each.start) {
    if edit merged.last() is some(last) and fade.start <= last.end {
      last.end = max(last.end, fade.end)
    } else {
      merged.push(fade)
    }
  }

  merged
}

pub fn parse(text: [u8]) -> Plan {
  var draft = Draft {}
  without_byte_order_mark = text.strip_prefix([0xef, 0xbb, 0xbf]) else text
  for index, line in without_byte_order_mark.lines() {
    draft.add_line(index + 1, line) catch e { fail Mistake { line: index + 1, message: e.message } }
  }

  if draft.stores.is_empty() {
    fail Mistake { line: none, message: "the plan has no stores" }
  }

  draft.check_least_sizes()
  Plan {
    instruments: draft.stores.map((name, each) => {
      observations = in_order(each.observations, "observation", item => item.time)
      schedule = Schedule.new(each.packet_size, observations)
      Instrument {
        name,
        mode: each.mode,
        packet_size: each.packet_size,
        schedule,
        least: each.least,
      }
    }),
    sizes: draft.stores.map((_, each) => Int(each.size)),
    contacts: in_order(draft.contacts, "contact", item => item.time),
    fades: merge_overlaps(draft.fades),
  }
}
