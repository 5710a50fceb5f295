# Notes

## Open questions about the spec
None.

## Rules that must always hold
1. A protected store never erases a packet that the ground hasn't confirmed. When it's full it refuses new packets, and only then.
2. No contact carries more bytes than its capacity.
3. Every packet produced is counted exactly once, as confirmed, still stored, overwritten or refused, and every lost packet is in a reported range.
4. A packet is confirmed only if the ground got it intact, as it was recorded.
5. The link goes to the store that's closest to overflowing, and is never left idle while a packet that fits is waiting.
6. A suggested division uses exactly the same memory, really does better, and never makes a protected store lose more.
7. The satellite never releases a packet as confirmed, or repeats one, before a report has brought its news.
8. A packet that the ground has is never sent again, and each miss causes at most one repeat.
9. `reports` and `delay` cost a plan that uses neither of them nothing: they don't change what it prints, or slow it down.
10. No suggestion gives a store less than its least size, which is its `least` or one packet, whichever is more.
11. `least` changes nothing in a report but the advice, and nothing at all in the report of a plan that doesn't use it.
12. A suggestion that makes stores lose more saves over a tenth of what they newly lose.
13. No plain move improves on the advice. README.md says what a plain move is.
14. When nothing is suggested, the advice names every store that's short of its `least`.

## Other rules
- A packet counts as confirmed once it arrives intact, even if it's overwritten, or the plan ends, before the satellite hears so.
- A report tells all the news that's ready at or before its instant, and no other, so it says nothing of a packet that's still on its way down. The delay is that of the contact that carried the packet, whichever station reports it, and a repeat has its own news.
- `reports 0s`, and `reports` with `no-uplink`, are mistakes in the plan. `delay 0s` is fine, and so is either time being longer than the contact.
- "Closest to overflowing" is closest in time, going by the instrument's schedule, and not the fullest. A full store whose instrument is off can wait.
- The overflow time counts only the backlog, the slots from the oldest waiting packet to the newest. So while it waits for a report, a protected store can refuse packets before its overflow time, and another store can overwrite a packet that was missed.
- The link goes by the overflow time even where it can't save that store. A full protected store can take the whole of a contact with no uplink, while another overwrites data that the contact could have carried.
- Time moves in whole seconds. Each second's packets reach the store at once, and a store keeps the link for the rest of a second. So an 8MB store that records 10MB a second loses 2MB in each, however fast the link is.
- Divisions are compared under the same reports and delays, and their peaks in the whole percentages that are printed. Every instrument's bytes count alike.
- A suggestion is compared with the plan's own sizes, even if those leave a store short of its `least`.
- A plain move doesn't raise a store that loses nothing, even to its `least`. So one from the plan's own sizes can't be suggested if it leaves a store short.
- `least 0B` is a mistake in its line. Least sizes that add up to more than the memory are a mistake in the whole plan, even with `--no-advice`, so the message gives both totals exactly, and names no line.
- All of one instrument's packets have the same size.
- A plan's lines end with LF or CR LF. Any other line break inside a line, even in its comment, is a mistake in the plan.
- A station can't be named `no-uplink`.
- Rates and packet sizes include a packet's 18 bytes of headers and checksum. What's left at the end of an observation is padded to a whole packet.
- A store holds whole packets, and any bytes left over are unused.
- Each instrument's packets are numbered from 0, including those that were refused. A lost range includes both of its ends.
- Within a second, finished packets are recorded first, then the ground reports, and then packets are sent.
- A packet may run on into a contact's next second, but it isn't started unless it would end within the contact. It's copied out as it starts, so overwriting its slot after that doesn't harm it.
- Stores that would overflow in the same second, or never before the plan ends, go in order of the share of their slots that's backlog, and then in the plan's order.
- A packet is waiting if it's new or the ground has asked for a repeat. One that was missed isn't waiting until a report brings its news, and is never repeated once it's overwritten.
- A contact's `repeats` and `missed` count each sending.
- A fade doesn't affect the uplink, and one outside any contact does nothing.
- The plan ends with its last observation or contact, even if news is still on its way. Packets that are still stored then don't count as lost.
- Percentages and sizes in the report are rounded down, apart from the stores' sizes, which are exact.
- A plan has at most 2,047 stores, which is what a packet's header can tell apart. Each of its numbers, its total memory and its total bits are at most 10^18, so that no count overflows.
- With its repeats counted, a plan has at most 10 million observations, contacts and fades. Its contacts times its stores are at most 2 million, and its seconds of contact times its stores at most 10^11. The line that goes past a limit is a mistake in the plan.
- Without `--quick`, a plan is refused if its stores would take more than about five sixths of the computer's memory. Slots that the schedule would never reach don't count.
