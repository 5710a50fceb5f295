// A contact from second 10 to second 14, at 100 bytes a second.
fn link_with(fades: [Span]) -> Link {
  time = Span { start: 10, end: 14 }
  Link.new(Contact { station: "Kiruna", time, rate: 800, has_uplink: true }, fades)
}

// Returns a letter for each packet: `o` if it's clear and `x` if it's faded. A `|` ends a second.
fn saturate(take link: Link, packet_size: PacketSize) -> Text {
  var picture = ""
  for now in 10..14 {
    link.begin_second(now)
    while link.is_free() and link.has_time_for(packet_size) {
      burst = link.transmit(packet_size, 1000)
      letter = if burst.is_faded { "x" } else { "o" }
      picture.add(letter.repeat(burst.count))
    }

    picture.add("|")
  }

  picture
}

test "a packet may run into the next second, but not past the contact's end" {
  expect saturate(link_with([]), 50) == "oo|oo|oo|oo|"
  expect saturate(link_with([]), 30) == "oooo|ooo|ooo|ooo|"
  expect saturate(link_with([]), 250) == "o||||"
  expect saturate(link_with([]), 401) == "||||"
}

test "a fade damages every packet that it touches" {
  fades = [Span { start: 0, end: 10 }, Span { start: 11, end: 12 }, Span { start: 14, end: 20 }]
  expect saturate(link_with(fades), 50) == "oo|xx|oo|oo|"
  expect saturate(link_with(fades), 30) == "ooox|xxx|ooo|ooo|"
  expect saturate(link_with([Span { start: 0, end: 99 }]), 100) == "x|x|x|x|"
}

test "idle time can't be saved for later" {
  var link = link_with([])
  link.begin_second(13)
  expect link.transmit(20, 1000).count == 5
  expect not link.has_time_for(20)
}

// Returns when the news of each packet is ready, or `-` if it is by the contact's end.
fn news_times(packet_size: PacketSize, delay: Int) -> Text {
  time = Span { start: 10, end: 14 }
  var link = Link.new(Contact { station: "Troll", time, rate: 800, has_uplink: true, delay }, [])
  var picture = ""
  for now in 10..14 {
    link.begin_second(now)
    while link.is_free() and link.has_time_for(packet_size) {
      burst = link.transmit(packet_size, 1000)
      word = if burst.late_until is some(second) { "{second} " } else { "- " }
      picture.add(word.repeat(burst.count))
    }
  }

  picture.trim()
}

test "a packet's news is ready the delay after its last bit" {
  expect news_times(40, delay: 0) == "- - - - - - - - - -"
  expect news_times(40, delay: 2) == "- - - - - 15 15 16 16 16"
  expect news_times(40, delay: 3) == "- - 15 15 15 16 16 17 17 17"
  expect news_times(250, delay: 100) == "113"
}
