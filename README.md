# Satellite Recorder Planner

`recorder` tells you whether a satellite will lose its observations before they reach the ground. It runs real packets through a circular store for each instrument, divides each ground contact among new data and repeats, reports fill levels and every lost range, and suggests a better division of the same memory.

    stet build -o tmp/recorder
    tmp/recorder examples/morning.plan

It exits with 0 if nothing is lost, 1 if something is, 2 for a mistake in the plan or a plan that's too large (NOTES.md has the limits), and 3 if the report couldn't be written. `-` reads the plan from standard input.

- `--quick` moves only the pointers, and prints the same report. Use it for a long plan, or for stores that are larger than your computer's memory, which a normal run has to refuse.
- `--no-advice` skips the search for a better division, and the lines that name short stores.

On four cores, packets go through at about 8GB a second. The search takes about 2 seconds for a week with eight stores, and 2 minutes for a year. Its time grows with the square of the stores, so a week with 32 of them can take most of a minute. With `reports 1s` and delays of hours, a week of passes takes a tenth of a second with `--quick`, and about 6 seconds with the search.

## A plan
This is examples/morning.plan, and its report.

    # Four orbits of a small Earth observer.
    store camera size 900MB packet 4kB overwrite
    store radar  size 400MB packet 2kB protected
    store health size 200MB packet 256B protected

    observe camera at 10m for 5m rate 8Mbps every 95m times 4
    observe radar  at 40m for 4m rate 8Mbps every 95m times 4
    observe health at 0s  for 6h20m rate 16kbps

    contact Svalbard at 1h20m for 7m rate 12Mbps every 190m times 2
    contact Troll    at 2h55m for 6m rate 12Mbps no-uplink
    contact Kiruna   at 6h5m  for 9m rate 12Mbps

    fade at 1h22m for 20s

```
Contacts
start     station            carried           store       new  repeats  missed  fill before  after
01:20:00  Svalbard           550.4MB of 630MB  camera    300MB        -       -          33%     0%
                                               radar     240MB        -    30MB          60%    15%
                                               health   10.4MB        -       -           4%     0%
02:55:00  Troll (no uplink)  539.9MB of 540MB  camera  265.4MB        -       -          33%    33%
                                               radar     240MB     30MB       -          75%    75%
                                               health    4.5MB        -       -           5%     5%
04:30:00  Svalbard           452.8MB of 630MB  camera  334.5MB        -       -          66%     0%
                                               radar     100MB        -       -         100%     0%
                                               health   18.2MB        -       -          10%     0%
06:05:00  Kiruna             551.6MB of 810MB  camera    300MB        -       -          33%     0%
                                               radar     240MB        -       -          60%     0%
                                               health   11.6MB        -       -           5%     0%

Stores, with their packets at 06:20:00
store   mode        size  peak fill  last fill  produced  confirmed  stored  overwritten  refused
camera  overwrite  900MB        66%         0%   300,000    300,000       0            0        0
radar   protected  400MB       100%         0%   480,000    410,000       0            0   70,000
health  protected  200MB        10%         0%   178,125    175,304   2,821            0        0

Lost: 140MB
store  cause    packets         size  observed from        to
radar  refused  290000-359999  140MB       03:51:40  03:54:00

A better division of the 1.5GB loses nothing
store   size now  suggested  peak now  suggested  lost now  suggested
camera     900MB      756MB       66%        96%        0B         0B
radar      400MB      708MB      100%        67%     140MB         0B
health     200MB       36MB       10%        61%        0B         0B
```

| Line | Meaning |
|-|-|
| `store NAME size SIZE packet SIZE MODE` | An instrument's store. When it's full, a `protected` one refuses new packets, and an `overwrite` one erases its oldest. A packet is 18B to 65542B. |
| `observe NAME at TIME for TIME rate RATE` | The instrument is on. Its `store` line has to come first. |
| `contact STATION at TIME for TIME rate RATE` | A ground contact. With `no-uplink`, the station only receives, so it can't release packets or ask for repeats. |
| `fade at TIME for TIME` | Every packet that's on its way down in this time is damaged. |

Any line but `store` repeats if you add `every TIME times N`. Times are whole seconds from the plan's start, as in `0s`, `95m` or `1d2h30m`. Sizes are in B, kB, MB, GB, TB or KiB to TiB, and rates in bps, kbps, Mbps or Gbps. Contacts can't overlap, and nor can one instrument's observations. The fixed memory is the sum of the stores' sizes.

A `store` line can also have `least SIZE`, in any order among its other fields:

    store ais size 300MB packet 256B overwrite least 250MB

A suggested division gives that store at least this size, and every store at least one packet. The plan itself still runs with `size`. `least` can't be `0B`, and the stores' least sizes can't add up to more than the memory.

If `least` is more than `size`, a suggestion takes the room from the other stores. It still has to do better than the plan's own sizes, without a protected store losing more. If there's no such division, the line "No better division" is followed by one for each store that's short, in the plan's order:

    ais has 100MB, short of its least of 200MB.

A `contact` line can also have these, in any order among its other fields:

| Field | Meaning |
|-|-|
| `reports TIME` | Besides those at the contact's start and end, the satellite hears a report every TIME after its start. It can't be `0s`, or go with `no-uplink`. |
| `delay TIME` | The news of a packet that this contact carried, that it arrived or was missed, is ready this long after its last bit is down. It's `0s` if left out. |

    contact Relay at 0s for 1h rate 10Mbps reports 10s delay 2s
    contact Troll at 2h for 6m rate 12Mbps no-uplink delay 3h

## How it works
Each store has three pointers: how far it has **recorded**, how far it has **sent**, and how far the ground's confirmations have **released** it. The ground reports at the start and the end of each contact with an uplink, and in between if it has `reports`. A report tells all the news that's ready, and the rest waits for a later one, from any station. The store then queues a repeat of each packet that it hears was missed, which can go down in the same contact, and releases everything before the oldest packet that it hasn't heard arrived. A store's fill is all that it hasn't released, so it includes confirmed packets that are waiting for their news, or are behind one that's missed or waiting.

Each second of a contact goes first to the store that would overflow soonest, by its instrument's schedule. That time counts only the store's backlog, from its oldest waiting packet on. Earlier packets that were sent but not released count as free room, even at a station with no uplink, so a protected store may refuse packets before then. A store sends its repeats before its new data, and recording carries on meanwhile.

## The advice
A suggested division uses the same memory, gives each store its least size, makes no protected store lose more, and is better than the plan's own sizes.

**Moved loss counts a tenth extra.** Each byte that a store loses beyond what it loses with the plan's own sizes counts as 1.1 bytes, with no rounding. One division is better than another if it loses less by this count, or as little with a lower highest peak. So saving exactly a tenth of the loss that's moved isn't enough. The report prints true bytes.

**No plain move is left.** A plain move cuts every store that loses nothing to the bytes that it held at its peak, or cuts every such store to twice those bytes. It raises none of them, and takes none below its least size. It gives all the freed room to any one store that loses data. From the suggested division, or from the plan's own sizes if there's none, no plain move gives a better division that could be suggested.

**The search can still miss a better division,** even a much better one, so "No better division" doesn't mean that there is none. Besides plain moves, it tries sizes that follow the peaks, and a limited number of moves between two stores, and it keeps only what helps. So it can miss a saving that needs:
- room from many stores, when another that loses nothing can't be cut without harm, or when they lose data themselves
- several stores to grow at once
- one narrow range of sizes, or a step that makes things worse at first.

Nor need it find the lowest peak. A suggestion can leave a store with no margin, or give up most of an unprotected instrument's data. Use `least` to keep a margin or a share.

## What's proved, and what's tested
The proofs begin with a plan that has been read, and end with the numbers that the report is made from. They cover runs that finish, and don't rule out a panic. The numbers below are those of the rules in NOTES.md.

1. **Protection.** Under any order of recording, sending and reports, a protected store never releases or overwrites a packet that the ground lacks, and refuses only the packets that it has no slot for. It releases nothing in a contact with no uplink. In a run, each store has the plan's mode and size.
2. **Capacity.** What a contact carried is the bytes of the packets that the stores sent in it, including repeats and missed ones, and is at most the capacity that's printed beside it. No store sends a packet outside a contact.
3. **The account.** At the end of a run, each store has been offered every packet that its instrument's observations make, and that many are confirmed, still stored, overwritten or refused. The overwritten and refused ranges name exactly the packets that were.
4. **Confirmation.** A store confirms just the packets that it sent and that weren't missed. Without `--quick`, each of them goes through the ground's check first. Which packets a fade damages is only tested.
5. **The link.** In every second of a contact, the link goes to a store that overflows no later than any other that can send. The overflow time is the first second at which the schedule would make the backlog larger than the store. The link is left idle only if no store has a new or requested packet that was ready at the start of that second, and would end within the contact. The order of stores that tie is only tested.
6. **News.** The news that a packet arrived or was missed is ready once its last bit is down and its contact's delay has passed. Only a report releases a packet as confirmed, or queues its repeat. Each report acts on all the news that's ready, and on no other. This relies on the reports coming at the plan's times, which is only tested.
7. **Repeats.** A store sends only packets that it still holds and the ground lacks. A packet that's sent stops waiting, and only waits again when a report tells that this sending was missed.
8. **Advice.** A suggested division adds up to the same memory, and gives no store less than its least size. Its figures come from simulating it. Three more things are checked on every run, before a division is suggested: every store has room for a packet, no protected store loses more than with the plan's own sizes, and it's better, with moved loss counting a tenth extra. It's also checked that a store that loses data peaks at 100%, and it follows that a suggestion saves over a tenth of any loss that it moves.
9. **Plain moves.** No plain move improves on the advice. That proof shares the search's code for a plain move's sizes, and that those are the sizes described above is only tested. Nothing else is proved about finding a division.

It's also proved that a run exits with 0 or 1 only if all that it printed was written.

Checked at run time, except with `--quick`: each packet that's confirmed passes the ground's CRC, and has the source and position that the store's pointers say. If one doesn't, the run stops.

Only tested:
- The rest of the simulation, which is compared with a packet-by-packet model on random plans: fades, ties, when the ground reports, how long a store keeps the link, the split between new data and repeats, and the fill levels and peaks.
- That `--quick` gives the same outcome as real packets. The advice relies on this, since its trials move only the pointers.
- That the search finds a suggestion, on plans that are built from a division that's known to be better. test/advice.sh runs it on plans of up to 400 stores.
- That the advice names just the stores that are short of their `least`, when nothing is suggested (rule 10).
- Reading the options and the plan, including each store's least size, and refusing a plan that's too large or promises more than its memory. test/limits.sh runs the most observations, contacts and promised memory that a plan can have.
- That a simulation's time keeps in step with the plan's size. test/speed.sh runs many missed packets and many stores, and test/news.sh runs weeks of frequent reports and long delays.
- That a plan with neither `reports` nor `delay` prints what it did before they were added, up to the advice. Its speed was only compared by hand.
- That `least` changes only the advice (rule 11), and that one of a packet or less changes nothing.
- What's printed, and the choice between exit codes 0 and 1. On random plans, the report's contacts, counts and lost ranges are read back and compared with the outcome.

Nothing limits the number of lost ranges. Each takes about 400 bytes to print, and an overloaded store can add one in every second of contact, so a plan with tens of millions of them can still run out of memory, with exit code 102.

Nor does anything limit the news that's on its way. It takes about 25 bytes for each second in which a store sends, or 100 in a fade. So a delay of an hour, on a long contact with 2,047 busy stores, can take 400MB.
