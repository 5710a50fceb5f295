# Notes

## Open questions about the spec
- **When does the ground confirm?** SPEC.md doesn't say. Here it reports at the start and at the end of each contact that has an uplink, so a packet that's missed in one contact is repeated in a later one. It also means that a protected store can't reuse a slot within a contact: a 10MB store that records at 80kbps through an hour's contact at 10Mbps refuses 26MB of its 36MB. Reports every few seconds would lose none.
- **Is a packet lost if it reached the ground, but was overwritten before the satellite heard so?** Here it isn't. It counts as confirmed, since the ground has it.
- **What is "closest to overflowing"?** Here it's closest in time, going by the instrument's schedule, and not the fullest. A full store whose instrument is off can wait.
- **Does a packet that was sent, but not yet released, take up room?** In the fill it does, but in the overflow time it doesn't, even at a station with no uplink. That time is when the backlog, the slots from the oldest waiting packet to the newest, would outgrow the store. The slots before it are waiting for a report, and giving their store the link wouldn't free them any sooner. So until the next report, a protected store can refuse packets before its overflow time, and another store can overwrite a packet that was missed.
- **Should a protected store get a link that can't save it?** Here it does, if it overflows first. A full protected store can take the whole of a contact with no uplink and still refuse its next observation, while another store overwrites data that the contact could have carried. Ranking it by what it would lose after the next uplink would save that data, but the link would no longer go to the store that's closest to overflowing.
- **Are whole seconds fine enough?** Here each second's packets reach the store at once, and a store keeps the link for the rest of a second. So an 8MB store that records 10MB a second loses 2MB in each, however fast the link is. Finer steps would avoid that, and make each run slower.
- **What is a "better" division?** Here it loses fewer bytes in all, or as few with a lower peak in its fullest store. Every instrument's bytes count alike, but a protected store is never made to lose more.
- **Can one instrument's packets differ in size?** Here they can't.

## Rules that must always hold
1. A protected store never erases a packet that the ground hasn't confirmed. When it's full it refuses new packets, and only then.
2. No contact carries more bytes than its capacity.
3. Every packet produced is counted exactly once, as confirmed, still stored, overwritten or refused, and every lost packet is in a reported range.
4. A packet is confirmed only if the ground got it intact, as it was recorded.
5. The link goes to the store that's closest to overflowing, and is never left idle while a packet that fits is waiting.
6. A suggested division uses exactly the same memory, really does better, and never makes a protected store lose more.

## Other rules
- A plan's lines end with LF or CR LF. Any other line break inside a line, even in its comment, is a mistake in the plan.
- A station can't be named `no-uplink`.
- Rates and packet sizes include a packet's 18 bytes of headers and checksum. What's left at the end of an observation is padded to a whole packet.
- A store holds whole packets, and any bytes left over are unused.
- Each instrument's packets are numbered from 0, including those that were refused. A lost range includes both of its ends.
- Within a second, finished packets are recorded first, then the ground reports, and then packets are sent.
- A packet may run on into a contact's next second, but it isn't started unless it would end within the contact. It's copied out as it starts, so overwriting its slot after that doesn't harm it.
- Stores that would overflow in the same second, or never before the plan ends, go in order of the share of their slots that's backlog, and then in the plan's order.
- A packet is waiting if it's new or the ground has asked for a repeat. One that was missed isn't waiting until the next report.
- A fade doesn't affect the uplink, and one outside any contact does nothing.
- The plan ends with its last observation or contact. Packets that are still stored then don't count as lost.
- Percentages and sizes in the report are rounded down, apart from the stores' sizes, which are exact.
- A plan has at most 2,047 stores, which is what a packet's header can tell apart. Each of its numbers, its total memory and its total bits are at most 10^18, so that no count overflows.
- With its repeats counted, a plan has at most 10 million observations, contacts and fades. Its contacts times its stores are at most 2 million, and its seconds of contact times its stores at most 10^11. The line that goes past a limit is a mistake in the plan.
- Without `--quick`, a plan is refused if its stores would take more than about five sixths of the computer's memory. Slots that the schedule would never reach don't count.
