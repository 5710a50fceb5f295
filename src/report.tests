// Reads the printed report back. The model checks the outcome, and these check that it's what the
// operator is shown.
import ./baseline { Baseline }
import ./worlds { World }

// The rows below a section's title and headings, with one space between their cells.
fn rows_of(text: Str, title: Str) -> List<Text> {
  found = text.split_text("\n\n").first_where(each => each.starts_with(title)) else return []
  found.lines()[2..].map(line => line.words().list().join(" "))
}

fn size_or_dash(bytes: Int) -> Text {
  if bytes == 0 { "-" } else { rough_size(bytes) }
}

fn expected_contacts(world: World, outcome: Outcome) -> List<Text> {
  var rows = List<Text>()
  for at, contact in world.contacts {
    done = outcome.contacts[at]
    capacity = (contact.end - contact.start) * contact.rate / 8
    station = if contact.has_uplink { "ground" } else { "ground (no uplink)" }
    heading =
      "{clock(contact.start)} {station} {rough_size(done.carried)} of {rough_size(capacity)} "
    for index, instrument in world.instruments {
      share = done.shares[index]
      slots = instrument.size / instrument.packet_size
      sizes = [share.new, share.repeats, share.missed].map(
        count => size_or_dash(count * instrument.packet_size)
      )
      fills = "{share.fill_before * 100 / slots}% {share.fill_after * 100 / slots}%"
      rows.push("{if index == 0 { heading } else { "" }}s{index} {sizes.join(" ")} {fills}")
    }
  }

  rows
}

// The ranges that are printed for one store and one cause.
fn printed_ranges(text: Str, index: Int, cause: Str, packet_size: Int) -> List<Span> {
  rows_of(text, "Lost: ").filter_map(row => {
    cells = (try row.strip_prefix("s{index} {cause} ")).words().list()
    (first, last) = cells[0].cut('-')
    range = Span { start: try first.to_int(), end: try (try last).to_int() + 1 }
    if cells[1] == rough_size(range.size() * packet_size) { range } else { none }
  })
}

test "the report shows every contact, count and lost range of the outcome" {
  var stores_with_several_ranges = 0
  for seed in 0..300 {
    world = worlds.random_world(u64(seed))
    Baseline { plan, outcome, .. } = Baseline.of(world.plan_text())
    text = outcome_text(plan, outcome)
    expect rows_of(text, "Contacts") == expected_contacts(world, outcome)

    var range_count = 0
    for index, instrument in world.instruments {
      store = outcome.stores[index].store
      (overwritten, refused) = (store.overwritten, store.refused)
      counts = [store.produced, store.confirmed, store.stored(), overwritten.total, refused.total]
      printed = counts.map(count => count.with_commas()).join(" ")
      expect rows_of(text, "Stores")[index].ends_with("% {printed}")
      expect printed_ranges(text, index, "overwritten", instrument.packet_size)
        == overwritten.runs.into_list()
      expect printed_ranges(text, index, "refused", instrument.packet_size)
        == refused.runs.into_list()
      range_count += overwritten.runs.size + refused.runs.size
      if overwritten.runs.size + refused.runs.size > 1 { stores_with_several_ranges += 1 }
    }

    expect rows_of(text, "Lost: ").size == range_count
  }

  expect stores_with_several_ranges >= 50
}

test "what the contacts can carry counts toward whether a division could be enough" {
  seconds = each(2, 3)
  Baseline { plan, current, .. } = Baseline.of("""
    store a size 2kB packet 1kB overwrite
    observe a at 0s for 5s rate 8kbps
    contact Kiruna at 1s for {seconds}s rate 8kbps
    """)
  expect advice_text(plan, current, none).contains("produce 1kB more") == (seconds == 2)
  expect advice_text(plan, current, none).contains("No division can") == (seconds == 2)
}

test "with no suggestion, the advice names just the short stores, in order and exactly" {
  var plans_with_several = 0
  for seed in 0..300 {
    world = worlds.random_world_with_least_sizes(u64(seed))
    var short = List<(Text, Int, Int)>()
    for index, instrument in world.instruments {
      if instrument.least is some(least) and instrument.size < least {
        short.push(("s{index}", instrument.size, least))
      }
    }

    Baseline { plan, current, .. } = Baseline.of(world.plan_text())
    text = advice_text(plan, current, none)
    lines = text.lines()
    expect lines.filter_map(line => read_short_store(line)) == short
    expect lines[1..short.size + 1].all(line => read_short_store(line) is not none)
    if short.size > 1 { plans_with_several += 1 }
  }

  expect plans_with_several >= 5
}

// The store's name, size and least, if the line says that one is short.
fn read_short_store(line: Str) -> (Text, Int, Int)? {
  (name, sizes) = (try line.strip_suffix(".")).cut_text(" has ")
  (size, least) = (try sizes).cut_text(", short of its least of ")
  ("{name}", Int(try units.parse_bytes(size)), Int(try units.parse_bytes(try least)))
}
