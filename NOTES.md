# Notes
README.md explains the terms, such as news, least size and plain move, and cites the numbered rules.

## Rules that must always hold
1. A protected store never erases a packet that the ground hasn't confirmed. When it's full it refuses new packets, and only then.
2. No contact carries more bytes than its capacity.
3. Every packet produced is counted exactly once, as confirmed, still stored, overwritten or refused, and every lost packet is in a reported range.
4. A packet is confirmed only if the ground got it intact, as it was recorded.
5. The link goes to the store that's closest to overflowing, and is never left idle while a packet that fits is waiting.
6. The satellite never releases a packet as confirmed, or repeats one, before a report has brought its news.
7. A packet that the ground has is never sent again, and each miss causes at most one repeat.
8. A suggested division uses exactly the same memory, gives each store its least size or more, and never makes a protected store lose more. It really does better, and if it makes other stores lose more, it saves over a tenth of what they newly lose.
9. No plain move improves on the advice.
10. When nothing is suggested, the advice names every store that's short of its `least`.
11. `least` changes nothing in a report but the advice.

## Other rules

### Plans
- A plan's lines end with LF or CR LF. Any other line break inside a line, even in its comment, is a mistake in the plan.
- A station can't be named `no-uplink`.
- `reports` and `delay` can each be longer than their contact.
- Least sizes that add up to more than the memory are a mistake in the whole plan, even with `--no-advice`, so the message gives both totals exactly, and names no line.
- The plan ends with its last observation or contact, even if news is still on its way. Packets that are still stored then don't count as lost.

### Packets and stores
- Rates and packet sizes include a packet's 18 bytes of headers and checksum. What's left at the end of an observation is padded to a whole packet.
- A store holds whole packets, and any bytes left over are unused.
- Each instrument's packets are numbered from 0, including those that were refused. A lost range includes both of its ends.
- A confirmed packet still counts as confirmed if it's overwritten, or the plan ends, before the satellite hears so.
- A missed packet is never repeated once it's overwritten.

### Time and the link
- Time moves in whole seconds. Each second's packets reach the store at once, and a store keeps the link for the rest of a second. So an 8MB store that records 10MB a second loses 2MB in each, however fast the link is.
- Within a second, finished packets are recorded first, then the ground reports, and then packets are sent.
- The link goes by the overflow time even where that can't save the store. So a full store whose instrument is off can wait, but a full protected store that's recording can take the whole of a contact with no uplink, while another overwrites data that the contact could have carried. And while a store waits for a report, it can overwrite a missed packet before its overflow time. Stores that would overflow in the same second, or never before the plan ends, go in order of the share of their slots that's backlog, and then in the plan's order.
- A packet may run on into a contact's next second, but it isn't started unless it would end within the contact. It's copied out as it starts, so overwriting its slot after that doesn't harm it.
- A report includes news that becomes ready at that same instant. A repeat has its own news, with the delay of the contact that carried it.
- A fade doesn't affect the uplink, and one outside any contact does nothing.

### What's printed
- A contact's `repeats` and `missed` count each sending.
- Percentages and sizes in the report are rounded down, apart from the stores' sizes, which are exact.
- Divisions are compared under the same reports and delays, and their peaks in the whole percentages that are printed. Every instrument's bytes count alike.
