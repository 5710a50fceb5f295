// The tables that the operator reads.
import unicode { Align }
import ./advice { Trial }
import ./plan { Instrument, Plan }
import ./simulation { Outcome }
import ./spans { Span }
import ./units { clock, rough_size }

// The first columns hold words, and the rest hold numbers.
fn section(title: Str, rows: [List<Text>], word_columns: Int) -> Text {
  alignments =
    List<Align>.filled_by(rows[0].size, i => if i < word_columns { :left } else { :right })
  "{title}\n{unicode.format_table(rows, alignments)}"
}

fn carried_text(carried: Int, capacity: Int) -> Text {
  proved require carried <= capacity

  "{rough_size(carried)} of {rough_size(capacity)}"
}

fn contacts_section(plan: Plan, outcome: Outcome) -> Text {
  proved require outcome.keeps_to_capacities(plan)

  var rows: List<List<Text>> = [
    ["start", "station", "carried", "store", "new", "repeats", "missed", "fill before", "after"],
  ]
  for at, contact in plan.contacts {
    done = outcome.contacts[at]
    station = if contact.has_uplink { "{contact.station}" } else { "{contact.station} (no uplink)" }
    carried = carried_text(done.carried, contact.capacity())
    heading: List<Text> = [clock(contact.time.start), station, carried]
    for index, share in done.shares {
      instrument = plan.instruments[index]
      store = outcome.stores[index].store
      var row: List<Text> = if index == 0 { copy heading } else { ["", "", ""] }
      row.push(instrument.name)
      for count in [share.new, share.repeats, share.missed] {
        row.push(if count == 0 { "-" } else { rough_size(count * instrument.packet_size) })
      }

      for fill in [share.fill_before, share.fill_after] { row.push("{store.percent_of(fill)}%") }
      rows.push(row)
    }
  }

  section("Contacts", rows, word_columns: 4)
}

fn stores_section(plan: Plan, outcome: Outcome) -> Text {
  var rows: List<List<Text>> = [
    [
      "store", "mode", "size", "peak fill", "last fill",
      "produced", "confirmed", "stored", "overwritten", "refused",
    ],
  ]
  for index, each in outcome.stores {
    store = each.store
    var row: List<Text> = [plan.instruments[index].name, store.mode.name]
    row.push(units.exact_size(plan.sizes[index]))
    for fill in [each.peak_fill, store.fill()] { row.push("{store.percent_of(fill)}%") }
    counts = [
      store.produced,
      store.confirmed,
      store.stored(),
      store.overwritten.total,
      store.refused.total,
    ]
    for count in counts { row.push(count.with_commas()) }
    rows.push(row)
  }

  section("Stores, with their packets at {clock(plan.end())}", rows, word_columns: 2)
}

fn lost_row(instrument: Instrument, cause: Str, numbers: Span) -> List<Text> {
  first = instrument.schedule.time_of(numbers.start) else panic("a lost packet was produced")
  last = instrument.schedule.time_of(numbers.end - 1) else panic("a lost packet was produced")
  [
    instrument.name,
    cause,
    "{numbers.start}-{numbers.end - 1}",
    rough_size(numbers.size() * instrument.packet_size),
    clock(first.start),
    clock(last.end),
  ]
}

fn losses_section(plan: Plan, outcome: Outcome) -> Text {
  var rows: List<List<Text>> = [["store", "cause", "packets", "size", "observed from", "to"]]
  for index, each in outcome.stores {
    instrument = plan.instruments[index]
    for run in each.store.overwritten.runs { rows.push(lost_row(instrument, "overwritten", run)) }
    for run in each.store.refused.runs { rows.push(lost_row(instrument, "refused", run)) }
  }

  if rows.size == 1 { return "Nothing is lost.\n" }
  section("Lost: {rough_size(outcome.lost_bytes())}", rows, word_columns: 3)
}

// The outcome has to be for the plan's own sizes.
pub fn outcome_text(plan: Plan, outcome: Outcome) -> Text {
  proved require outcome.keeps_to_capacities(plan)

  contacts = if plan.contacts.is_empty() {
    "There are no contacts.\n"
  } else {
    contacts_section(plan, outcome)
  }

  "{contacts}\n{stores_section(plan, outcome)}\n{losses_section(plan, outcome)}"
}

fn suggestion_section(plan: Plan, current: Trial, better: Trial) -> Text {
  var rows: List<List<Text>> = [
    ["store", "size now", "suggested", "peak now", "suggested", "lost now", "suggested"],
  ]
  for index, instrument in plan.instruments {
    now = current.stores[index]
    then = better.stores[index]
    rows.push([
      instrument.name,
      units.exact_size(current.sizes[index]),
      units.exact_size(better.sizes[index]),
      "{now.peak_percent}%",
      "{then.peak_percent}%",
      rough_size(now.lost),
      rough_size(then.lost),
    ])
  }

  gain = if better.lost() == current.lost() {
    "lowers the highest peak from {current.peak_percent()}% to {better.peak_percent()}%"
  } else if better.lost() == 0 {
    "loses nothing"
  } else {
    "saves {rough_size(current.lost() - better.lost())}, and still loses {rough_size(better.lost())}"
  }

  section(
    "A better division of the {units.exact_size(plan.memory())} {gain}",
    rows,
    word_columns: 1,
  )
}

fn no_suggestion_text(plan: Plan) -> Text {
  var text = "No better division of the {units.exact_size(plan.memory())} was found.\n"
  for index, instrument in plan.instruments {
    size = plan.sizes[index]
    least = instrument.least_size()
    if size < least {
      text.add("{instrument.name} has {units.exact_size(size)}, ")
      text.add("short of its least of {units.exact_size(least)}.\n")
    }
  }

  text
}

pub fn advice_text(plan: Plan, current: Trial, suggestion: Trial?) -> Text {
  var text = if suggestion is some(better) {
    suggestion_section(plan, current, better)
  } else {
    no_suggestion_text(plan)
  }

  excess = plan.produced_bytes() - plan.memory() - plan.contacts.sum(contact => contact.capacity())
  if excess > 0 {
    text.add("No division can save it all: the instruments produce {rough_size(excess)} more than ")
    text.add("the contacts can carry and the memory can hold.\n")
  }

  text
}
