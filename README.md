# Satellite Recorder Planner

A satellite keeps each instrument's data in a circular store until it can send it down, in a short contact with a ground station. The `recorder` command tells flight operators whether any of that data will be lost first.

You give it a plan, which lists the stores, the observations and the contacts. It runs real packets through the stores, and reports what each contact carried, how full each store got and which packets were lost. Then it suggests a better division of the same memory among the stores.

## Running it
The file examples/morning.plan describes three instruments and four contacts.

    # Four orbits of a small Earth observer.
    store camera size 900MB packet 4kB overwrite
    store radar  size 400MB packet 2kB protected
    store health size 200MB packet 256B protected

    observe camera at 10m for 5m rate 8Mbps every 95m times 4
    observe radar  at 40m for 4m rate 8Mbps every 95m times 4
    observe health at 0s  for 6h20m rate 16kbps

    contact Svalbard at 1h20m for 7m rate 12Mbps every 190m times 2
    contact Troll    at 2h55m for 6m rate 12Mbps no-uplink
    contact Kiruna   at 6h5m  for 9m rate 12Mbps

    fade at 1h22m for 20s

From the project's top folder, build the program and give it that plan.

    stet build -o tmp/recorder
    tmp/recorder examples/morning.plan

It prints this report.

```
Contacts
start     station            carried           store       new  repeats  missed  fill before  after
01:20:00  Svalbard           550.4MB of 630MB  camera    300MB        -       -          33%     0%
                                               radar     240MB        -    30MB          60%    15%
                                               health   10.4MB        -       -           4%     0%
02:55:00  Troll (no uplink)  539.9MB of 540MB  camera  265.4MB        -       -          33%    33%
                                               radar     240MB     30MB       -          75%    75%
                                               health    4.5MB        -       -           5%     5%
04:30:00  Svalbard           452.8MB of 630MB  camera  334.5MB        -       -          66%     0%
                                               radar     100MB        -       -         100%     0%
                                               health   18.2MB        -       -          10%     0%
06:05:00  Kiruna             551.6MB of 810MB  camera    300MB        -       -          33%     0%
                                               radar     240MB        -       -          60%     0%
                                               health   11.6MB        -       -           5%     0%

Stores, with their packets at 06:20:00
store   mode        size  peak fill  last fill  produced  confirmed  stored  overwritten  refused
camera  overwrite  900MB        66%         0%   300,000    300,000       0            0        0
radar   protected  400MB       100%         0%   480,000    410,000       0            0   70,000
health  protected  200MB        10%         0%   178,125    175,304   2,821            0        0

Lost: 140MB
store  cause    packets         size  observed from        to
radar  refused  290000-359999  140MB       03:51:40  03:54:00

A better division of the 1.5GB loses nothing
store   size now  suggested  peak now  suggested  lost now  suggested
camera     900MB      756MB       66%        96%        0B         0B
radar      400MB      708MB      100%        67%     140MB         0B
health     200MB       36MB       10%        61%        0B         0B
```

The first table shows what each store sent in each contact. The radar sent 30MB while the signal had faded, so the ground **missed** those packets. The radar sent them again at Troll, as **repeats**.

The next two tables account for every packet. Troll can't tell the satellite what it received, so the radar's store had to keep its old data, filled up, and **refused** 140MB of new packets. The last table is the **advice**, which shows that nothing would be lost if the radar had some of the others' memory.

To read the plan from standard input, give `-` in place of the file. There are two options:
- `--quick` counts the packets without making their bytes, and prints the same report. Use it for a long plan, or for stores that are larger than your computer's memory.
- `--no-advice` leaves out the advice, and so skips the search for a better division.

The program exits with 0 if nothing is lost, and with 1 if something is. It exits with 2 if the plan can't be read, has a mistake or is too large, and with 3 if the report couldn't be written.

## Writing a plan
A plan has four kinds of line, and `#` starts a comment.

| Line | Meaning |
|-|-|
| `store NAME size SIZE packet SIZE MODE` | This is an instrument's store. When it's full, a `protected` one refuses new packets, and an `overwrite` one erases its oldest. All its packets have the same size, from 18B to 65542B. |
| `observe NAME at TIME for TIME rate RATE` | The instrument is on. Its `store` line has to come first. |
| `contact STATION at TIME for TIME rate RATE` | The satellite can send to a ground station. At the contact's start and end, the station reports back which packets have arrived and which were missed. |
| `fade at TIME for TIME` | Every packet that's on its way down in this time is damaged, so the ground misses it. |

A line's fields can come in any order, and these ones are optional.

| Field | Line | Meaning |
|-|-|-|
| `every TIME times N` | any but `store` | The line happens N times, whose starts are this far apart. |
| `least SIZE` | `store` | A suggested division has to give the store at least this size, which can't be `0B`. The plan itself still runs with `size`, even if that's less. |
| `no-uplink` | `contact` | The station only receives, so it makes no reports. |
| `reports TIME` | `contact` | The station also reports every TIME after the contact's start. It can't be `0s`, or go with `no-uplink`. |
| `delay TIME` | `contact` | The **news** of a packet that this contact carried, that it arrived or was missed, is ready to be reported this long after its last bit is down. It's `0s` if left out. |

    store ais size 300MB packet 256B overwrite least 250MB
    contact Relay at 0s for 1h rate 10Mbps reports 10s delay 2s
    contact Troll at 2h for 6m rate 12Mbps no-uplink delay 3h

Times are whole seconds from the plan's start, as in `0s`, `95m` or `1d2h30m`. Sizes are in B, kB, MB, GB, TB or KiB to TiB, and rates in bps, kbps, Mbps or Gbps. Contacts can't overlap, and nor can one instrument's observations.

The satellite's fixed memory is the sum of the stores' sizes. A store's **least size** is its `least` or one packet, whichever is more, and the least sizes can't add up to more than the memory.

## How the satellite behaves
Each store keeps three positions in its stream of packets, called its **pointers**. They say how far it has recorded, how far it has sent, and how far it has **released** its packets, so that their slots can be used again. A store's **fill** is all that it hasn't released.

A packet is **confirmed** when the ground gets it intact, but the satellite only learns that from a report. A report tells all the news that's ready, and the rest waits for a later one, from any station. The store then queues a repeat of each packet that it hears was missed, which can go down in the same contact. It also releases everything before the oldest packet that it hasn't heard arrived. So its fill includes confirmed packets whose news hasn't come, and those that are behind such a packet or a missed one.

A packet is **waiting** if it's new or its repeat has been queued. A store's **backlog** is the slots from its oldest waiting packet to its newest packet, and its **overflow time** is when its instrument's schedule would make that backlog larger than the store. Earlier packets that were sent but not released count as free room, even at a station with no uplink, so a protected store may refuse packets before then.

Each second of a contact goes first to the store with the earliest overflow time, which needn't be the fullest. A store sends its repeats before its new data, and recording carries on meanwhile.

## The advice
A suggested division uses the same memory, gives each store its least size, makes no protected store lose more, and is better than the plan's own sizes.

**Moved loss counts a tenth extra.** Each byte that a store loses beyond what it loses with the plan's own sizes is moved loss, and counts as 1.1 bytes, with no rounding. One division is better than another if it loses less by this count, or as little with a lower highest peak fill. So saving exactly a tenth of the loss that's moved isn't enough. The report prints true bytes.

**A store whose `size` is below its `least` is short,** and a suggestion takes the room for it from the other stores. That division still has to do better than the plan's own sizes, without a protected store losing more. If none is found, the line "No better division" is followed by one for each short store, in the plan's order:

    ais has 100MB, short of its least of 200MB.

**No plain move is left.** A plain move cuts every store that loses nothing to the bytes that it held at its peak, or cuts every such store to twice those bytes. It raises none of them, and takes none below its least size. It gives all the freed room to any one store that loses data. From the suggested division, or from the plan's own sizes if there's none, no plain move gives a better division that could be suggested.

**The search can still miss a better division,** even a much better one, so "No better division" doesn't mean that there is none. Besides plain moves, it tries sizes that follow the peaks, and a limited number of transfers of room from one store to another, and it keeps only what helps. So it can miss a saving that needs:
- room from many stores, when another that loses nothing can't be cut without harm, or when they lose data themselves
- several stores to grow at once
- one narrow range of sizes, or a step that makes things worse at first.

Nor need it find the lowest peak. A suggestion can leave a store with no margin, or give up most of an unprotected instrument's data. Use `least` to keep a margin or a share.

## Limits
**The size of a plan.** A plan is refused if it goes past one of these limits, and the message names the line that does.
- It can have 2,047 stores, which is what a packet's header can tell apart.
- It can have 10 million observations, contacts and fades, counting each that `times` makes.
- Its contacts times its stores can be 2 million, and its seconds of contact times its stores can be 10^11.
- Each of its numbers, its total memory and its total bits can be up to 10^18, so that no count overflows.

**Time.** On four cores, packets go through at about 8GB a second. The search takes about 2 seconds for a week with eight stores, and 2 minutes for a year. Its time grows with the square of the stores, so a week with 32 of them can take most of a minute. With `reports 1s` and delays of hours, a week of short contacts takes a tenth of a second with `--quick`, and about 6 seconds with the search.

**Memory.** Without `--quick`, a plan is refused if its stores would take more than about five sixths of the computer's memory. Slots that the schedule would never reach don't count. Two other things have no limit, so a run can still use up the memory, and then it exits with 102:
- Each lost range takes about 400 bytes to print. An overloaded store can add one in every second of contact, so a plan can have tens of millions of them.
- News that's on its way takes about 25 bytes for each second in which a store sends, or 100 in a fade. So a delay of an hour, on a long contact with 2,047 busy stores, can take 400MB.

## What's proved
The proofs begin with a plan that has been read, and end with the numbers that the report is made from. They cover runs that finish, and don't rule out a panic. The numbers below are those of the rules in NOTES.md.

1. **Protection.** Under any order of recording, sending and reports, a protected store never releases or overwrites a packet that the ground lacks, and refuses only the packets that it has no slot for. It releases nothing in a contact with no uplink. In a run, each store has the plan's mode and size.
2. **Capacity.** What a contact carried is the bytes of the packets that the stores sent in it, including repeats and missed ones, and is at most the capacity that's printed beside it. No store sends a packet outside a contact.
3. **The account.** At the end of a run, each store has been offered every packet that its instrument's observations make, and that many are confirmed, still stored, overwritten or refused. The overwritten and refused ranges name exactly the packets that were.
4. **Confirmation.** A store confirms just the packets that it sent and that weren't missed. Without `--quick`, each of them goes through the ground's check first. Which packets a fade damages is only tested.
5. **The link.** In every second of a contact, the link goes to a store that overflows no later than any other that can send. The overflow time is the first second at which the schedule would make the backlog larger than the store. The link is left idle only if no store has a waiting packet that was ready at the start of that second, and would end within the contact. The order of stores that tie is only tested.
6. **News.** The news that a packet arrived or was missed is ready once its last bit is down and its contact's delay has passed. Only a report releases a packet as confirmed, or queues its repeat. Each report acts on all the news that's ready, and on no other. This relies on the reports coming at the plan's times, which is only tested.
7. **Repeats.** A store sends only packets that it still holds and the ground lacks. A packet that's sent stops waiting, and only waits again when a report tells that this sending was missed.
8. **Advice.** A suggested division adds up to the same memory, and gives no store less than its `least`, or than one packet. Its figures come from simulating it. Two more things are checked on every run, before a division is suggested: no protected store loses more than with the plan's own sizes, and it's better, with moved loss counting a tenth extra. It's also checked that a store that loses data peaks at 100%, and it follows that a suggestion saves over a tenth of any loss that it moves.
9. **Plain moves.** No plain move improves on the advice. That proof shares the search's code for a plain move's two cuts and its sizes, and that those are the ones described above is only tested. Nothing else is proved about finding a division.

It's also proved that a run exits with 0 or 1 only if all that it printed was written.

One more thing is checked on every run without `--quick`. Each packet that's confirmed has to pass the ground's checksum, and have the source and position that the store's pointers say. If one doesn't, the run stops.

## What's only tested
- The rest of the simulation is compared with a packet-by-packet model on random plans. That covers fades, ties, when the ground reports, how long a store keeps the link, the split between new data and repeats, and the fill levels and peaks. The plans are both with and without `reports` and `delay`.
- `--quick` gives the same outcome as real packets. The advice relies on this, since the search runs each division in that way.
- The search finds a suggestion on plans that are built from a division that's known to be better. test/advice.sh runs it on plans of up to 400 stores.
- When nothing is suggested, the advice names just the short stores (rule 10).
- A `least` changes only the advice (rule 11), and one of a packet or less changes nothing.
- The options and the plan are read correctly, including each `least`. A plan is refused if it's too large, or its least sizes don't fit in its memory. test/limits.sh runs the most observations, contacts and least sizes that a plan can have.
- A simulation's time keeps in step with the plan's size. test/speed.sh runs many missed packets and many stores, and test/news.sh runs weeks of frequent reports and long delays.
- The report prints what happened, and the exit code says whether data was lost. On random plans, the report's contacts, counts and lost ranges are read back and compared with the outcome.
