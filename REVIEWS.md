# Reviews

## 2027-01-07, at a7f0c97
Two more bugs, both in the advice, and both on plans with no `least`. README.md warns that the search can miss a saving, but these suggestions lose data while their own tables show room to spare. The code hasn't changed since the review below, so its bug stands too.

### Bug 1: with many stores, the suggestion leaves half the memory empty while the camera loses 5.9GB

    store camera size 1GB packet 4kB overwrite
    observe camera at 0s for 30m rate 40Mbps
    contact G at 1h for 10m rate 150Mbps

Add these two lines for each of s1 to s32:

    store s1 size 200MB packet 256B protected
    observe s1 at 0s for 70m rate 40kbps

**The right answer** saves at least 5.6GB. Each small store records only 21MB in the whole plan. With 25MB for each and 6.6GB for the camera, the plan loses 2.4GB in place of 8GB, and no protected store loses anything.

**The program prints** "saves 2GB, and still loses 5.9GB". It gives the camera 3.04GB, and every other store peaks at 29% or less, so 3.6GB of the 7.4GB is never filled. The camera gets the same 3.04GB with 12, 16, 20, 24 or 40 small stores. Given its own suggestion as a plan, the program saves 2GB more, and then 1GB more.

### Bug 2: with two stores, the suggestion makes the camera lose data for room that the other doesn't need

    store camera size 150MB packet 4kB overwrite
    store gps    size 4MB   packet 1kB protected
    observe camera at 60m for 10m rate 1Mbps   every 95m times 6
    observe gps    at 80m for 5m  rate 200kbps every 95m times 6
    contact A at 80m for 8m rate 1Mbps every 95m times 6 delay 10m
    contact B at 40m for 5m rate 1Mbps every 95m times 6 no-uplink
    fade at 82m for 20s

**The right answer** loses nothing, as the plan does with the camera at 140MB and `gps` at 14MB. The program finds such a division itself if the camera has `least 130MB`.

**The program prints** "saves 19.5MB, and still loses 2.5MB". It cuts the camera, which loses nothing now, to 76.4MB, where it loses those 2.5MB. It gives `gps` 77.6MB, where it peaks at 9%. Given those sizes as a plan, it says "No better division".

### For the owner to decide
**A suggestion can move hundreds of MB of loss to another instrument, to save less than one of its packets.** The notes allow it, since any saving counts. Here the camera loses nothing now. The suggestion "saves 384B", and makes the camera lose 426MB in place of `ais`.

    store camera size 1.2GB packet 4kB  overwrite
    store ais    size 150MB packet 256B overwrite
    observe camera at 5m  for 20m rate 8Mbps every 95m times 3
    observe ais    at 15m for 20m rate 2Mbps every 95m times 3
    contact A at 80m for 8m rate 15Mbps every 95m times 3
    contact B at 40m for 5m rate 15Mbps every 95m times 3 no-uplink

In 109 of 6,000 random plans, some store's loss grew by at least 1,000 times what the suggestion saved.

### What else was tried
- 1,980 random plans of 2 to 16 stores over 2 to 6 orbits. Where the advice still lost data, 200 random moves went on from it. In only 5 did they save over 5% of the memory more. A scan of more plans with two stores and a fade found bug 2 and one other like it.
- Each suggestion for those 6,000 plans, read from the report and run as a plan, kept the memory and did better.
- A writer or a reader that stalls for over two minutes, and pipes that don't block, all gave the whole report. SIGINT, SIGTERM and SIGHUP end a run or its search at once, and never with 0 or 1.
- Missing, repeated and misspelled options, closed standard input, and file names that look like options or aren't UTF-8 were all read or refused properly.
- The largest plan, written out as 10 million lines in reverse order, took 7 seconds and 1.9GB with `--quick`.
- Real packets agreed with `--quick` on a 12GB ring that wraps, a month's contact with eight stores, and a day's fade with `reports 3s delay 7s`. A 22GB ring was refused, as it should be with 24GiB.

## 2027-01-07, at b3f1643
One bug, in the advice. Nothing was wrong in the contacts, fills, counts or lost ranges.

### Bug: a `least` just under `size` can hide a large, plain saving

    store hk     size 1MiB   packet 256B  protected least 1MB
    store gps    size 1MiB   packet 256B  protected least 1MB
    store events size 1MiB   packet 256B  protected least 1MB
    store camera size 512MiB packet 64KiB overwrite
    store radar  size 1GiB   packet 2KiB  protected
    observe camera at 0s for 30m rate 8Mbps
    observe radar  at 0s for 5m  rate 8Mbps
    contact G at 1h for 10m rate 50Mbps

**The right answer** is a division that saves about 773MB. The camera loses 1.2GB while the radar peaks at 27%, and neither has a `least`. With the camera at 1249MiB and the radar at 287MiB, the plan loses 490.3MB, and no protected store loses anything.

**The program prints** "No better division of the 1539MiB was found." README.md allowed the search to miss the best division, but here one move between two stores is enough, and the program finds it under stricter promises. With `least 1MiB` on the three small stores it "saves 773.6MB", and with no `least` it "saves 776.1MB".

Those three stores record nothing, and the saving was found when they did. But busy stores can hide most of it too. Replace the first three lines with these two, for each of s1 to s48:

    store s1 size 10MB packet 256B protected least 9MB
    observe s1 at 0s for 70m rate 2kbps

The suggestion "saves 247.1MB, and still loses 1GB", and leaves the radar two thirds empty. With `least 10MB` it saves 773.6MB, by a division that `least 9MB` allows too.

### For the owner to decide
The notes allow each of these, but they could hurt an operator.

1. **A store can stay short of its `least`, and the report doesn't say so.** This is the open question in NOTES.md. The ticket says that the suggestion brings such a store up. This plan prints only "No better division", although `cam` has 400MB that it never fills, since giving up 100MB would raise its peak from 20% to 25%.

       store cam size 500MB packet 1kB overwrite
       store ais size 100MB packet 1kB overwrite least 200MB
       observe cam at 0s for 100s rate 8Mbps

2. **A suggestion can give up a whole instrument.** Here `hk` loses nothing now. The suggestion cuts it to 4kB, where it loses 49.9MB of its 50MB, and the heading says only "saves 149.9MB, and still loses 50MB". The table does show it, and `least` prevents it.

       store cam size 900MB packet 4kB overwrite
       store hk size 100MB packet 256B overwrite
       observe cam at 0s for 1000s rate 8Mbps every 2h times 2
       observe hk at 0s for 1000s rate 400kbps
       contact G at 1h for 10m rate 20Mbps every 2h times 2

3. **A suggestion can leave a protected store no margin.** With `least 1MiB` in the bug's plan, the radar goes from a peak of 27% to 99%, so one more second of observing would be refused.

These were seen too, but an earlier ticket has already accepted them:
- A full protected store took all of a contact with no uplink, and refused no less for it. Another store overwrote 10MB that the contact could have carried.
- An 8MB store that records 10MB a second lost 2MB in each, on a 1Gbps link that was nearly idle.
- The search took 21 seconds for a day with 64 stores. With 256 it was stopped after 130 seconds, where `--quick --no-advice` takes 0.1.

### What was tried, and held
- 12,000 small random plans with fades, reports, delays, touching contacts, shuffled lines and `least`, against a new packet-by-packet model in Python. Every row and exit code agreed, with and without `--quick`. Each suggestion kept its promises, and did in the model what it said.
- 8,000 plans with numbers up to 10^18. None panicked.
- 3,815 plans of 2 to 15 orbits, each given promises that its own suggestion already kept. All still got a suggestion, but for one whose gain was a point of peak. On 534 others with promises, whose advice still lost data, 120 random divisions each found none that lost nothing.
- Odd units, names and line ends, the edges of `least`, repeated lines, an empty plan, one cut short, a link, a folder, the report piped back in, and a full or closed output.
- A week's unbroken contact, 2,047 busy stores without advice, 100 million packets of 18B, 2.6 million lost ranges, and a year's delay.
