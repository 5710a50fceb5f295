const sample = """
  # Fields and times can come in any order.
  store camera size 1MB packet 1000B overwrite
  store radar protected packet 100B size 2KiB  # A comment.

  observe camera at 1h for 10s rate 8kbps every 1m times 3
  observe camera rate 16kbps at 0s for 5s
  contact Troll at 2h for 1m rate 1Mbps no-uplink
  contact Tromsø at 1h59m for 1m rate 2Mbps
  fade at 30s for 5s
  fade at 10s for 10s every 15s times 2
  """

test "a plan with every kind of line" {
  plan = parse(sample)
  expect plan.instruments.map(each => (each.name, each.mode, each.schedule.packet_count))
    == [("camera", :overwrite, 40), ("radar", :protected, 0)]
  expect plan.sizes == [1_000_000, 2048]
  expect plan.contacts.map(each => (each.station, each.capacity(), each.has_uplink))
    == [("Tromsø", 15_000_000, true), ("Troll", 7_500_000, false)]
  expect plan.fades == [Span { start: 10, end: 20 }, Span { start: 25, end: 35 }]
  expect plan.end() == 7260
}

test "a file from Windows reads the same" {
  expect parse("\u{feff}" + sample.replace("\n", "\r\n")).sizes == [1_000_000, 2048]
}

test "a comment doesn't hide the lines after a lone CR" {
  text = "store a size 2kB packet 1kB protected # radar\robserve a at 0s for 9s rate 8kbps\r"
  expect parse(text) fails Mistake { line: 1, message: "a line has to end with LF or CR LF" }
}

const line_ends: List<Text> = ["\n", "\r\n", "\r\r\n", "\n\r"]
const odd_line_ends: List<Text> = ["\r", "\u{b}", "\u{c}", "\u{85}", "\u{2028}", "\u{2029}"]

test "whatever ends a line, the plan is read whole or refused" {
  lines = sample.lines()
  at = each(1..lines.size)
  comment = each("", " # A note.", "#")
  end = each(line_ends + odd_line_ends)
  text = lines[..at].join("\n") + comment + end + lines[at..].join("\n")
  plan = parse(text) catch _ {
    expect odd_line_ends.has(end)
    return
  }

  expect plan == parse(sample)
}

test "a comment needn't be UTF-8" {
  expect parse(concat([sample, " # Troms", [0xf8, '\t', 0x85]])) == parse(sample)
}

// The message for these lines, which follow a good first line.
fn complaint(lines: Str) -> Text {
  _ = parse("store a size 1kB packet 100B protected\n{lines}") catch e {
    return "{e.line else 0}: {e.message}"
  }

  "accepted"
}

test "mistakes in a line's words" {
  expect complaint("store")
    == "2: expected `store NAME`, `observe NAME`, `contact STATION` or `fade`"
  expect complaint("fade at 1s at 2s") == "2: `at` is given twice"
  expect complaint("fade at 1s for") == "2: `for` needs a value"
  expect complaint("fade at 1s") == "2: `for` is missing"
  expect complaint("fade on 1s")
    == "2: didn't expect `on`; this line can have: at, for, every, times"
  expect complaint("observe a on 1s")
    == "2: didn't expect `on`; this line can have: at, for, rate, every, times"
  expect complaint("contact x on 1s")
    .ends_with("this line can have: at, for, rate, every, times, reports, delay, no-uplink")
  expect complaint("fade at 5 for 1s")
    == "2: `at` needs a time in whole seconds, such as 0s, 95m or 1d2h30m, and not `5`"
  expect complaint("contact \u{1b}[2J") == "2: there's a control character here"
  expect parse([0xff]) fails Mistake { line: 1, .. }
  expect parse("# Nothing") fails Mistake { line: none, .. }
}

test "mistakes in a store" {
  expect complaint("store a") == "2: there's already a store named `a`"
  expect complaint("store b size 1MB packet {each(17, 65_543)}B protected")
    == "2: `packet` has to be from 18B to 65542B"
  expect complaint("store b size 99B packet 100B protected")
    == "2: the store is too small for one packet"
  expect complaint("store b size 1MB packet 1kB {each("", "protected overwrite")}")
    == "2: a store has to say either `protected` or `overwrite`"
  expect complaint("observe b at 0s for 1s rate 1bps") == "2: no store named `b` comes before this"
}

test "a store's least size is its `least` or one packet, whichever is more" {
  expect parse(sample).least_sizes() == [1000, 100]
  (written, least, least_size) =
    each(("1B", 1, 100), ("100B", 100, 100), ("101B", 101, 101), ("3KiB", 3072, 3072))
  plan = parse(sample.replace("radar protected", "radar least {written} protected"))
  expect plan.least_sizes() == [1000, least_size]

  var expected = parse(sample)
  expected.instruments[1].least = least
  expect plan == expected
}

test "mistakes in a store's `least`" {
  store = "store b size 1kB packet 100B protected"
  expect complaint("{store} least 0B") == "2: `least` can't be zero"
  expect complaint("{store} least 1kB least 1kB") == "2: `least` is given twice"
  expect complaint("{store} least 0.5B")
    == "2: `least` needs a size in whole bytes, such as 512B, 1.5GB or 64MiB, and not `0.5B`"
}

test "the least sizes have to fit in the memory of all the stores, with a packet for each" {
  store = "store b size 1kB packet 100B protected"
  expect complaint("{store} least 1900B") == "accepted"
  expect complaint("{store} least 1901B")
    == "0: the stores' least sizes add up to 2.001kB, but the memory is only 2kB"

  later = "store c size 1kB packet 100B protected least 1B"
  expect complaint("{store} least 2800B\n{later}") == "accepted"
  expect complaint("{store} least 2801B\n{later}")
    == "0: the stores' least sizes add up to 3.001kB, but the memory is only 3kB"
}

test "the largest least sizes are added up exactly" {
  lines = List.filled_by(2046, i => "store s{i} size 1kB packet 1kB protected least 1000000TB")
  expect complaint(lines.join("\n"))
    == "0: the stores' least sizes add up to 2046000000000000000100B, but the memory is only 2.047MB"
}

test "`no-uplink` isn't taken for a station's name" {
  expect complaint("contact no-uplink at 30s for 10s rate 8kbps")
    == "2: the station's name is missing"
}

test "a line that lacks a word is refused, whichever field comes first" {
  lines: List<(Text, List<Text>)> = [
    ("store b", ["size 1MB", "packet 1kB", each("protected", "overwrite")]),
    ("store b", ["size 1MB", "packet 1kB", "least 2kB", "protected"]),
    ("observe a", ["at 0s", "for 1s", "rate 1bps", "every 2s", "times 2"]),
    ("contact x", ["at 0s", "for 1s", "rate 1bps", "every 2s", "times 2", "no-uplink"]),
    ("contact x", ["at 0s", "for 1s", "rate 1bps", "reports 1s", "delay 2s"]),
    ("fade", ["at 0s", "for 1s", "every 2s", "times 2"]),
  ]
  (command, fields) = lines[each(0..lines.size)]
  first = each(0..fields.size)
  line = "{command} {fields[first..].join(" ")} {fields[..first].join(" ")}"
  expect complaint(line) == "accepted"

  var words = line.words().list()
  left_out = words.remove(each(0..words.size))
  expect (complaint(words.join(" ")) == "accepted") == (left_out == "no-uplink")
}

test "mistakes in times and rates" {
  expect complaint("fade at 0s for 0s") == "2: `for` can't be zero"
  expect complaint("fade at 0s for 1s every 1s") == "2: `times` is missing"
  expect complaint("fade at 0s for 1s times 2") == "2: `every` is missing"
  expect complaint("fade at 0s for 1s every 1s times 0") == "2: `times` can't be zero"
  expect complaint("fade at 0s for 2s every 1s times 2") == "2: `every` can't be shorter than `for`"
  expect complaint("contact x at 0s for 1s rate 0bps") == "2: `rate` can't be zero"
  expect complaint("contact x at 9s for 2s rate 1bps\ncontact y at 0s for 10s rate 1bps")
    == "2: at 00:00:09, this overlaps the contact on line 3"
  expect complaint("observe a at 0s for 2s rate 1bps\nobserve a at 0s for 1s rate 1bps")
    == "3: at 00:00:00, this overlaps the observation on line 2"
}

test "a delay is optional, and doesn't lengthen the plan" {
  plan = parse(sample.replace("no-uplink", "delay 3h no-uplink"))
  expect plan.contacts.map(each => each.delay) == [0, 10_800]
  expect plan.end() == parse(sample).end()
  expect complaint("contact x delay 0s at 0s for 1s rate 1bps") == "accepted"
  expect complaint("contact x delay 1s delay 1s") == "2: `delay` is given twice"
}

test "mistakes in a contact's reports" {
  contact = "contact x at 0s for 1m rate 1bps"
  expect complaint("{contact} reports {each("1s", "2m")}") == "accepted"
  expect complaint("{contact} reports 0s") == "2: `reports` can't be zero"
  expect complaint("{contact} reports 1s reports 1s") == "2: `reports` is given twice"
  expect complaint("{contact} {each("reports 1s no-uplink", "no-uplink reports 1s")}")
    == "2: a contact with `no-uplink` can't have `reports`"
}

test "numbers that would overflow are refused" {
  expect complaint("store b size 1000000TB packet 1kB protected") == "2: too much memory to count"
  expect complaint("observe a at 0s for 9999999d rate 9999999Gbps")
    == "2: the plan has too much data to count"
  expect complaint("fade at 0s for 1s every 9999999d times 9999999999")
    == "2: the repeats go on too long to count"
}

const too_many_windows = "a plan can have at most 10,000,000 observations, contacts and fades"

test "too many repeats are refused before they're made" {
  line = each("fade", "observe a rate 1bps", "contact x rate 1bps")
  repeats = "at 0s for 1s every 1s times"
  expect complaint("{line} {repeats} {each(10_000_001, 100_000_000_000_000)}")
    == "2: {too_many_windows}"
  expect complaint("{line} at 0s for 1s\nfade {repeats} 10000000") == "3: {too_many_windows}"
}

test "the limit on contacts counts every store, whichever line comes last" {
  stores = List.filled_by(1999, i => "store s{i} size 1kB packet 1kB protected").join("\n")
  contacts = "contact x at 0s for 1s rate 1bps every 1s times"
  too_many = "2001: the contacts times the stores can be at most 2,000,000"
  expect complaint("{stores}\n{contacts} 1000") == "accepted"
  expect complaint("{stores}\n{contacts} 1001") == too_many
  expect complaint("{contacts} 1001\n{stores}") == too_many.replace("2001", "2000")
}

test "contacts that would take too long to simulate are refused" {
  longest = "contact x at 0s for 50000000000s rate 1bps every 50000000000s times 2"
  too_long = "the seconds of contact times the stores can be at most 100,000,000,000"
  expect complaint(longest) == "accepted"
  expect complaint("{longest}\ncontact y at 9999999d for 1s rate 1bps") == "3: {too_long}"
  expect complaint("{longest}\nstore b size 1kB packet 1kB protected") == "3: {too_long}"
  expect complaint("contact x at 0s for 999999999999d rate 1bps") == "2: {too_long}"
}

test "each store needs a source number of its own" {
  lines = List.filled_by(2047, i => "store s{i} size 1kB packet 1kB protected")
  expect complaint(lines[..2046].join("\n")) == "accepted"
  expect complaint(lines.join("\n")) == "2048: a packet's header can only tell 2047 stores apart"
}

test "a damaged plan is read or refused, with no panic" (position: u16, new_byte: u8?) {
  var text = copy sample.bytes
  index = Int(position) % text.size
  if new_byte is some(byte) { text[index] = byte } else { text.truncate(index) }
  _ = parse(text) catch e { expect not e.message.is_empty() }
}
