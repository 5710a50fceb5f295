import ./plan_file
import ./spans { Span }

fn outcome_of(text: Str) -> Outcome {
  plan = plan_file.parse(text)
  run(plan, plan.sizes, each(Detail.all))
}

// In these plans a packet is 1kB, so 8kbps is one packet a second.
test "the link goes to the store that overflows first, and not to the fullest" {
  outcome = outcome_of("""
    store full size 10kB packet 1kB overwrite
    store busy size 10kB packet 1kB overwrite
    observe full at 0s for 10s rate 8kbps
    observe busy at 0s for 5s rate 8kbps
    contact Kiruna at 1m for 5s rate 8kbps
    observe busy at 2m for 10s rate 8kbps
    """)
  expect outcome.contacts[0].shares.map(share => share.new) == [0, 5]
  expect outcome.stores.all(each => each.store.overwritten.total == 0)
}

test "packets that a fade damages are repeated in the next contact" {
  outcome = outcome_of("""
    store radar size 20kB packet 1kB protected
    observe radar at 0s for 12s rate 8kbps
    contact Kiruna at 1m for 10s rate 8kbps every 1m times 2
    fade at 1m3s for 2s
    """)
  expect outcome.contacts.map(contact => contact.shares[0]) == [
    Share { fill_before: 12, fill_after: 9, new: 10, repeats: 0, missed: 2 },
    Share { fill_before: 9, fill_after: 0, new: 2, repeats: 2, missed: 0 },
  ]
  expect outcome.stores[0].store.confirmed == 12
}

test "a contact with no uplink frees nothing, until the start of one that has it" {
  outcome = outcome_of("""
    store radar size 5kB packet 1kB protected
    observe radar at 0s for 5s rate 8kbps every 1m times 3
    contact Troll at 30s for 10s rate 8kbps no-uplink
    contact Kiruna at 2m for 1s rate 1bps
    """)
  store = outcome.stores[0].store
  expect store.refused.runs == Deque.of([Span { start: 5, end: 10 }])
  expect (store.confirmed, store.stored()) == (5, 5)
}

test "data that's recorded during a contact goes down in it" {
  outcome = outcome_of("""
    store camera size 1kB packet 1kB overwrite
    observe camera at 0s for 9s rate 8kbps
    contact Kiruna at 0s for 10s rate 8kbps
    """)
  expect outcome.stores[0].store.confirmed == 9
}

test "a small packet takes the end of a contact that a more urgent one doesn't fit in" {
  outcome = outcome_of("""
    store large size 3kB packet 3kB overwrite
    store small size 9kB packet 1kB overwrite
    observe large at 0s for 3s rate 8kbps every 1h times 2
    observe small at 0s for 3s rate 8kbps
    contact Kiruna at 1m for 2s rate 8kbps
    """)
  expect outcome.contacts[0].shares.map(share => share.new) == [0, 2]
}

// The radar is full, and refuses a packet at 1m11s whoever sends. After its first 5 packets its
// backlog would fit until 1m16s, so the camera, which overflows at 1m15s, gets the last second.
test "packets that were sent count as free room, even at a station with no uplink" {
  outcome = outcome_of("""
    store radar size 10kB packet 1kB protected
    store camera size 10kB packet 1kB overwrite
    observe radar at 0s for 10s rate 8kbps every 1m10s times 2
    observe camera at 0s for 6s rate 8kbps every 1m10s times 2
    contact Troll at 1m for 6s rate 8kbps no-uplink
    """)
  expect outcome.contacts[0].shares.map(share => share.new) == [5, 1]
  expect outcome.stores[0].store.refused.runs == Deque.of([Span { start: 10, end: 20 }])
}

test "news waits for the first report at or after its time, whichever station makes that" {
  (delay, fills) = each((20, [5, 0, 0]), (26, [5, 1, 0]), (90, [5, 5, 5]))
  outcome = outcome_of("""
    store radar size 5kB packet 1kB protected
    observe radar at 0s for 5s rate 8kbps
    contact Troll at 40s for 5s rate 8kbps no-uplink delay {delay}s
    contact Kiruna at 1m for 10s rate 8kbps delay 1d every 1m times 2
    """)
  expect outcome.contacts.map(contact => contact.shares[0].fill_after) == fills
  expect outcome.stores[0].store.confirmed == 5
}

test "the longest delay doesn't overflow, on the latest and fastest contact" {
  most = 1_000_000_000_000_000_000
  outcome = outcome_of("""
    store radar size 5kB packet 1kB protected
    observe radar at 0s for 5s rate 8kbps
    contact Troll at {most}s for 2s rate {most / 4}bps delay {most}s
    """)
  expect outcome.contacts[0].shares == [Share { fill_before: 5, fill_after: 5, new: 5 }]
}

test "with reports, a packet that a fade damages is repeated in the same contact" {
  (period, repeats) = each((1, 2), (5, 2), (9, 1), (10, 0), (999, 0))
  outcome = outcome_of("""
    store radar size 20kB packet 1kB protected
    observe radar at 0s for 8s rate 8kbps
    contact Kiruna at 1m for 10s rate 8kbps reports {period}s
    fade at 1m3s for 2s
    """)
  expect outcome.contacts[0].shares[0].repeats == repeats
}
