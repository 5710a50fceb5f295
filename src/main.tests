// These tests run the real main on a simulated machine.
import server/scenarios { CommandResult, run_command, write_file }

fn with_tool(scene: fn()) {
  scenarios.run(main, autostart: false, files: [("lossy.plan", lossy_plan)], scene)
}

// Expects the same report from real packets and from --quick.
fn expect_report(plan: Str, printed: Str, exit_code: u8) {
  for quick in ["", "--quick "] {
    expect run_command("--no-advice {quick}-", input: plan)
      == CommandResult { exit_code, stdout: "{printed}\n" }
  }
}

// Expects the same report with and without the advice that follows it.
fn expect_advice(plan: Str, printed: Str, advised: Str, exit_code: u8) {
  expect_report(plan, printed, exit_code)
  for quick in ["", "--quick "] {
    expect run_command("{quick}-", input: plan)
      == CommandResult { exit_code, stdout: "{printed}\n\n{advised}\n" }
  }
}

// A packet is 1kB, so 8kbps is one packet a second.
const lossy_plan = """
  store camera size 10kB packet 1kB overwrite
  store radar size 20kB packet 1kB protected
  observe camera at 0s for 15s rate 8kbps
  observe radar at 0s for 8s rate 8kbps
  contact Kiruna at 1m for 12s rate 8kbps
  contact Troll at 2m for 5s rate 8kbps no-uplink
  fade at 1m for 2s
  """

// No store would overflow after the first contact starts, so the fuller one sends. That's the
// camera for 7 seconds, of which the first 2 are faded, and then radar, radar, camera, radar,
// radar.
const lossy_report = """
  Contacts
  start     station            carried       store   new  repeats  missed  fill before  after
  00:01:00  Kiruna             12kB of 12kB  camera  8kB        -     2kB         100%   100%
                                             radar   4kB        -       -          40%    20%
  00:02:00  Troll (no uplink)  5kB of 5kB    camera  1kB      2kB       -         100%   100%
                                             radar   2kB        -       -          20%    20%

  Stores, with their packets at 00:02:05
  store   mode       size  peak fill  last fill  produced  confirmed  stored  overwritten  refused
  camera  overwrite  10kB       100%       100%        15          9       1            5        0
  radar   protected  20kB        40%        20%         8          6       2            0        0

  Lost: 5kB
  store   cause        packets  size  observed from        to
  camera  overwritten  0-4       5kB       00:00:00  00:00:05
  """

// The camera needs 15 slots and the radar 8, and 20 with 10 would put the radar at 80%.
const lossy_advice = """
  A better division of the 30kB loses nothing
  store   size now  suggested  peak now  suggested  lost now  suggested
  camera      10kB       19kB      100%        78%       5kB         0B
  radar       20kB       11kB       40%        72%        0B         0B
  """

// Two 500B stores with these extra fields. The camera makes this many packets, and the tracker one.
fn tracker_plan(camera_fields: Str, tracker_fields: Str, packets: Int = 9) -> Text {
  """
    store cam size 500B packet 100B overwrite {camera_fields}
    store ais size 500B packet 100B overwrite {tracker_fields}
    observe cam at 0s for {packets}s rate 800bps
    observe ais at 0s for 1s rate 800bps
    contact G at 20s for 10s rate 800bps
    """
}

// All that's printed for two stores with no contacts, whose instruments produce this many packets.
fn two_store_report(first: Int, second: Int) -> Text {
  plan = """
    store a size 10kB packet 1kB overwrite
    store b size 10kB packet 1kB protected
    observe a at 0s for {first}s rate 8kbps
    observe b at 0s for {second}s rate 8kbps
    """
  run_command("-", input: plan).stdout
}

// ## The report and its exit code

test "a plan that loses data" with scenarios {
  with_tool(() => {
    expect run_command("--no-advice {each("", "--quick ")}lossy.plan")
      == CommandResult { exit_code: 1, stdout: lossy_report + "\n" }
  })
}

test "a plan that loses nothing exits with 0" with scenarios {
  with_tool(() => {
    done = run_command("-", input: "store a size 2kB packet 1kB protected")
    expect done.exit_code == 0 and done.stdout.contains("Nothing is lost.\n")
  })
}

test "a protected store with no contacts keeps its first packets" with scenarios {
  with_tool(() => {
    plan = "store a size 2kB packet 1kB protected\nobserve a at 1d for 5s rate 8kbps"
    stdout = run_command("-", input: plan).stdout
    expect stdout.starts_with("There are no contacts.\n")
    expect stdout.contains("a      refused  2-4       3kB    1d 00:00:02  1d 00:00:05\n")
  })
}

test "a plan in a file with CR LF" with scenarios {
  plan = """
    # A time past one day, spare bytes in the store, and a padded last packet.
    store radar protected packet 100B size 0.45kB
    observe radar at 23h59m55s for 11s rate 400bps  # This makes five and a half packets.

    contact Tromsø at 1d1m for 3s rate 0.8kbps
    """
  printed = """
    Contacts
    start        station  carried       store   new  repeats  missed  fill before  after
    1d 00:01:00  Tromsø   300B of 300B  radar  300B        -       -         100%    25%

    Stores, with their packets at 1d 00:01:03
    store  mode       size  peak fill  last fill  produced  confirmed  stored  overwritten  refused
    radar  protected  450B       100%        25%         6          3       1            0        2

    Lost: 200B
    store  cause    packets  size  observed from           to
    radar  refused  4-5      200B    1d 00:00:03  1d 00:00:06

    No better division of the 450B was found.
    """
  with_tool(() => {
    write_file("plans/night.plan", "{plan}\n".replace("\n", "\r\n"))
    expect run_command("plans/night.plan") == CommandResult { exit_code: 1, stdout: "{printed}\n" }
  })
}

// ## Refusals

test "bad input exits with 2, and prints no report" with scenarios {
  with_tool(() => {
    expect run_command("missing.plan") == CommandResult {
      exit_code: 2,
      stderr: "recorder: \"missing.plan\": no such file or folder\n",
    }

    expect run_command("-", input: "")
      == CommandResult { exit_code: 2, stderr: "recorder: the plan has no stores\n" }
    expect run_command("-", input: "\nfade at 1s")
      == CommandResult { exit_code: 2, stderr: "recorder: line 2: `for` is missing\n" }
    expect run_command("").exit_code == 2
  })
}

test "a mistake in `reports` exits with 2, and names its line" with scenarios {
  no_uplink = """
    store a size 1kB packet 100B protected
    contact Troll at 0s for 1m rate 800bps no-uplink reports 10s
    """
  zero = """
    store a size 1kB packet 100B protected
    contact G at 0s for 1m rate 800bps delay 0s reports 2m
    contact G at 1m for 1m rate 800bps reports 0s
    """
  with_tool(() => {
    expect run_command("-", input: no_uplink) == CommandResult {
      exit_code: 2,
      stderr: "recorder: line 2: a contact with `no-uplink` can't have `reports`\n",
    }

    expect run_command("-", input: zero)
      == CommandResult { exit_code: 2, stderr: "recorder: line 3: `reports` can't be zero\n" }
  })
}

test "a mistake in the least sizes exits with 2, even with no advice" with scenarios {
  arguments = each("-", "--no-advice -")
  with_tool(() => {
    expect run_command(arguments, input: tracker_plan("least 901B", "")) == CommandResult {
      exit_code: 2,
      stderr: "recorder: the stores' least sizes add up to 1.001kB, but the memory is only 1kB\n",
    }

    expect run_command(arguments, input: tracker_plan("least 200B", "least 0B"))
      == CommandResult { exit_code: 2, stderr: "recorder: line 2: `least` can't be zero\n" }
  })
}

test "a contact can't overlap a repeat of another" with scenarios {
  plan = """
    store a size 1kB packet 100B protected
    contact Kiruna at 0s for 10m rate 800bps every 95m times 3
    contact Troll at 104m for 5m rate 800bps no-uplink
    """
  stderr = "recorder: line 3: at 01:44:00, this overlaps the contact on line 2\n"
  with_tool(() => {
    expect run_command("-", input: plan) == CommandResult { exit_code: 2, stderr }
  })
}

// ## Which store gets the link

// The link goes to busy, and not to full. Then a small packet takes the contact's end.
test "the store that would overflow first gets the link" with scenarios {
  plan = """
    store full size 500B packet 50B overwrite
    store busy size 2kB packet 200B overwrite
    observe full at 0s for 5s rate 800bps
    observe busy at 0s for 10s rate 800bps
    observe busy at 2m for 16s rate 800bps
    contact G at 1m for 7s rate 800bps
    """
  printed = """
    Contacts
    start     station  carried       store   new  repeats  missed  fill before  after
    00:01:00  G        700B of 700B  full   100B        -       -         100%    80%
                                     busy   600B        -       -          50%    20%

    Stores, with their packets at 00:02:16
    store  mode       size  peak fill  last fill  produced  confirmed  stored  overwritten  refused
    full   overwrite  500B       100%        80%        10          2       8            0        0
    busy   overwrite   2kB       100%       100%        13          3      10            0        0

    Nothing is lost.
    """
  with_tool(() => expect_report(plan, printed, exit_code: 0))
}

// The contacts touch, two fades overlap, and one fade is outside any contact.
test "stores that tie go by their backlog, and then in the plan's order" with scenarios {
  plan = """
    store a size 900B packet 150B protected
    store b size 900B packet 150B overwrite
    observe a at 0s for 3s rate 1200bps
    observe b at 0s for 3s rate 1200bps
    contact Second at 18s for 5s rate 800bps
    contact First at 10s for 8s rate 800bps
    fade at 12s for 2s
    fade at 11s for 2s
    fade at 1h for 1m
    """
  printed = """
    Contacts
    start     station  carried       store   new  repeats  missed  fill before  after
    00:00:10  First    750B of 800B  a      450B        -    300B          50%    50%
                                     b      300B        -    150B          50%    50%
    00:00:18  Second   450B of 500B  a         -     300B       -          50%     0%
                                     b         -     150B       -          50%    16%

    Stores, with their packets at 00:00:23
    store  mode       size  peak fill  last fill  produced  confirmed  stored  overwritten  refused
    a      protected  900B        50%         0%         3          3       0            0        0
    b      overwrite  900B        50%        16%         3          2       1            0        0

    Nothing is lost.
    """
  with_tool(() => expect_report(plan, printed, exit_code: 0))
}

// ## The ground's reports, and news that takes time

test "reports let a protected store reuse its slots within a contact" with scenarios {
  plan = """
    store science size 100MB packet 10kB protected
    observe science at 0s for 1h rate 1Mbps
    contact Relay at 0s for 1h rate 10Mbps reports 10s delay 2s
    """
  printed = """
    Contacts
    start     station  carried           store        new  repeats  missed  fill before  after
    00:00:00  Relay    449.8MB of 4.5GB  science  449.8MB        -       -           0%     0%

    Stores, with their packets at 01:00:00
    store    mode        size  peak fill  last fill  produced  confirmed  stored  overwritten  refused
    science  protected  100MB         1%         0%    45,000     44,987      13            0        0

    Nothing is lost.
    """
  with_tool(() => expect_report(plan, printed, exit_code: 0))
}

test "each contact counts its reports from its own start" with scenarios {
  plan = """
    store camera size 800B packet 100B overwrite
    store health size 300B packet 50B protected
    observe camera at 0s for 6s rate 800bps every 17s times 2
    observe health at 0s for 30s rate 200bps
    contact G at 5s for 8s rate 1200bps reports 3s delay 1s every 17s times 2
    fade at 6s for 1s every 17s times 2
    """
  printed = """
    Contacts
    start     station  carried         store    new  repeats  missed  fill before  after
    00:00:05  G        1.1kB of 1.2kB  camera  600B     200B    200B          62%    12%
                                       health  300B      50B     50B          33%    16%
    00:00:22  G        1.2kB of 1.2kB  camera  600B     200B    200B          75%    12%
                                       health  400B        -       -         100%    33%

    Stores, with their packets at 00:00:30
    store   mode       size  peak fill  last fill  produced  confirmed  stored  overwritten  refused
    camera  overwrite  800B        75%        12%        12         12       0            0        0
    health  protected  300B       100%        33%        15         14       1            0        0

    Nothing is lost.
    """
  with_tool(() => expect_report(plan, printed, exit_code: 0))
}

test "a report says nothing of a packet that's still on its way down" with scenarios {
  plan = """
    store a size 600B packet 150B protected
    observe a at 0s for 12s rate 1200bps
    contact G at 4s for 9s rate 800bps reports 1s
    """
  printed = """
    Contacts
    start     station  carried       store   new  repeats  missed  fill before  after
    00:00:04  G        900B of 900B  a      900B        -       -         100%    50%

    Stores, with their packets at 00:00:13
    store  mode       size  peak fill  last fill  produced  confirmed  stored  overwritten  refused
    a      protected  600B       100%        50%        12          6       2            0        4

    Lost: 600B
    store  cause    packets  size  observed from        to
    a      refused  4-5      300B       00:00:04  00:00:06
    a      refused  8-8      150B       00:00:08  00:00:09
    a      refused  11-11    150B       00:00:11  00:00:12
    """
  with_tool(() => expect_report(plan, printed, exit_code: 1))
}

test "each miss is repeated once, even a repeat's, and the last news comes too late"
    with scenarios {
  plan = """
    store a size 1kB packet 100B protected
    observe a at 0s for 6s rate 800bps
    contact G at 10s for 12s rate 800bps reports 1s delay 3s
    fade at 11s for 1s
    fade at 15s for 1s
    """
  printed = """
    Contacts
    start     station  carried        store   new  repeats  missed  fill before  after
    00:00:10  G        800B of 1.2kB  a      600B     200B    200B          60%    50%

    Stores, with their packets at 00:00:22
    store  mode       size  peak fill  last fill  produced  confirmed  stored  overwritten  refused
    a      protected   1kB        60%        50%         6          6       0            0        0

    Nothing is lost.
    """
  with_tool(() => expect_report(plan, printed, exit_code: 0))
}

test "late news comes after the news of newer packets" with scenarios {
  plan = """
    store radar size 1kB packet 100B protected
    observe radar at 0s for 4s rate 800bps
    observe radar at 20s for 4s rate 800bps
    observe radar at 40s for 4s rate 800bps
    contact Troll at 10s for 4s rate 800bps no-uplink delay 50s
    contact Kiruna at 30s for 6s rate 800bps reports 2s
    contact Kiruna at 60s for 10s rate 800bps reports 2s
    fade at 11s for 1s
    fade at 32s for 1s
    """
  printed = """
    Contacts
    start     station            carried       store   new  repeats  missed  fill before  after
    00:00:10  Troll (no uplink)  400B of 400B  radar  400B        -    100B          40%    40%
    00:00:30  Kiruna             500B of 600B  radar  400B     100B    100B          80%    80%
    00:01:00  Kiruna             300B of 1kB   radar  200B     100B       -         100%     0%

    Stores, with their packets at 00:01:10
    store  mode       size  peak fill  last fill  produced  confirmed  stored  overwritten  refused
    radar  protected   1kB       100%         0%        12         10       0            0        2

    Lost: 200B
    store  cause    packets  size  observed from        to
    radar  refused  10-11    200B       00:00:42  00:00:44
    """
  with_tool(() => expect_report(plan, printed, exit_code: 1))
}

test "packets are overwritten while their news is on its way" with scenarios {
  plan = """
    store camera size 400B packet 100B overwrite
    observe camera at 0s for 10s rate 800bps
    contact G delay 4s reports 2s at 1s for 14s rate 800bps
    fade at 2s for 1s
    fade at 9s for 1s
    """
  printed = """
    Contacts
    start     station  carried       store   new  repeats  missed  fill before  after
    00:00:01  G        1kB of 1.4kB  camera  1kB        -    200B          25%    50%

    Stores, with their packets at 00:00:15
    store   mode       size  peak fill  last fill  produced  confirmed  stored  overwritten  refused
    camera  overwrite  400B       100%        50%        10          8       1            1        0

    Lost: 100B
    store   cause        packets  size  observed from        to
    camera  overwritten  1-1      100B       00:00:01  00:00:02
    """
  with_tool(() => expect_report(plan, printed, exit_code: 1))
}

// ## What the advice says

test "the advice follows the report" with scenarios {
  with_tool(() => {
    expect run_command("lossy.plan")
      == CommandResult { exit_code: 1, stdout: "{lossy_report}\n\n{lossy_advice}\n" }
  })
}

test "the advice says what it gains, and when no division is enough" with scenarios {
  with_tool(() => {
    expect two_store_report(8, 2).contains("of the 20kB lowers the highest peak from 80% to 50%\n")
    expect two_store_report(5, 5).ends_with("\nNo better division of the 20kB was found.\n")
    expect two_store_report(21, 2).contains("of the 20kB saves 8kB, and still loses 3kB\n")
    expect two_store_report(21, 2)
      .contains("No division can save it all: the instruments produce 3kB more")
    expect not two_store_report(18, 2).contains("No division can")
  })
}

// ## Protected stores in a suggestion

// With 300B of the room that `once` has, `often` would save 1.2kB, but `once` would refuse 300B.
test "no saving is suggested at a protected store's cost" with scenarios {
  plan = """
    store once size 500B packet 100B protected
    store often size 500B packet 100B overwrite
    observe once at 0s for 5s rate 800bps
    observe often at 0s for 8s rate 800bps every 1m times 4
    contact G at 20s for 2s rate 8kbps every 1m times 4
    """
  printed = """
    Contacts
    start     station  carried      store   new  repeats  missed  fill before  after
    00:00:20  G        1kB of 2kB   once   500B        -       -         100%     0%
                                    often  500B        -       -         100%     0%
    00:01:20  G        500B of 2kB  once      -        -       -           0%     0%
                                    often  500B        -       -         100%     0%
    00:02:20  G        500B of 2kB  once      -        -       -           0%     0%
                                    often  500B        -       -         100%     0%
    00:03:20  G        500B of 2kB  once      -        -       -           0%     0%
                                    often  500B        -       -         100%     0%

    Stores, with their packets at 00:03:22
    store  mode       size  peak fill  last fill  produced  confirmed  stored  overwritten  refused
    once   protected  500B       100%         0%         5          5       0            0        0
    often  overwrite  500B       100%         0%        32         20       0           12        0

    Lost: 1.2kB
    store  cause        packets  size  observed from        to
    often  overwritten  0-2      300B       00:00:00  00:00:03
    often  overwritten  8-10     300B       00:01:00  00:01:03
    often  overwritten  16-18    300B       00:02:00  00:02:03
    often  overwritten  24-26    300B       00:03:00  00:03:03
    """
  advised = """
    No better division of the 1kB was found.
    """
  with_tool(() => expect_advice(plan, printed, advised, exit_code: 1))
}

// ## Moved loss

// At best a division saves 10B for each 100B that cam would lose, which is only a tenth.
test "saving exactly a tenth of the loss that's moved isn't enough" with scenarios {
  plan = """
    store cam size 1kB packet 100B overwrite
    store ais size 320B packet 110B overwrite
    observe cam at 0s for 10s rate 800bps
    observe ais at 0s for 12s rate 880bps
    contact G at 20s for 20s rate 800bps
    """
  printed = """
    Contacts
    start     station  carried       store   new  repeats  missed  fill before  after
    00:00:20  G        1.2kB of 2kB  cam     1kB        -       -         100%     0%
                                     ais    220B        -       -         100%     0%

    Stores, with their packets at 00:00:40
    store  mode       size  peak fill  last fill  produced  confirmed  stored  overwritten  refused
    cam    overwrite   1kB       100%         0%        10         10       0            0        0
    ais    overwrite  320B       100%         0%        12          2       0           10        0

    Lost: 1.1kB
    store  cause        packets   size  observed from        to
    ais    overwritten  0-9      1.1kB       00:00:00  00:00:10
    """
  advised = """
    No better division of the 1.32kB was found.
    """
  with_tool(() => expect_advice(plan, printed, advised, exit_code: 1))
}

// Here cam would lose 100B to save 11B in all, which is more than a tenth.
test "saving over a tenth of the moved loss is enough, and is printed in true bytes"
    with scenarios {
  plan = """
    store cam size 1kB packet 100B overwrite least 900B
    store ais size 233B packet 111B overwrite
    observe cam at 0s for 10s rate 800bps
    observe ais at 0s for 12s rate 888bps
    contact G at 20s for 20s rate 800bps
    """
  printed = """
    Contacts
    start     station  carried       store   new  repeats  missed  fill before  after
    00:00:20  G        1.2kB of 2kB  cam     1kB        -       -         100%     0%
                                     ais    222B        -       -         100%     0%

    Stores, with their packets at 00:00:40
    store  mode       size  peak fill  last fill  produced  confirmed  stored  overwritten  refused
    cam    overwrite   1kB       100%         0%        10         10       0            0        0
    ais    overwrite  233B       100%         0%        12          2       0           10        0

    Lost: 1.1kB
    store  cause        packets   size  observed from        to
    ais    overwritten  0-9      1.1kB       00:00:00  00:00:10
    """
  advised = """
    A better division of the 1.233kB saves 11B, and still loses 1kB
    store  size now  suggested  peak now  suggested  lost now  suggested
    cam         1kB       900B      100%       100%        0B       100B
    ais        233B       333B      100%       100%     1.1kB       999B
    """
  with_tool(() => expect_advice(plan, printed, advised, exit_code: 1))
}

// ## Least sizes

test "a store shrinks as far as its `least`, and not at all if that's its size" with scenarios {
  printed = """
    Contacts
    start     station  carried      store   new  repeats  missed  fill before  after
    00:00:20  G        600B of 1kB  cam    500B        -       -         100%     0%
                                    ais    100B        -       -          20%     0%

    Stores, with their packets at 00:00:30
    store  mode       size  peak fill  last fill  produced  confirmed  stored  overwritten  refused
    cam    overwrite  500B       100%         0%         9          5       0            4        0
    ais    overwrite  500B        20%         0%         1          1       0            0        0

    Lost: 400B
    store  cause        packets  size  observed from        to
    cam    overwritten  0-3      400B       00:00:00  00:00:04
    """
  advised = """
    A better division of the 1kB saves 200B, and still loses 200B
    store  size now  suggested  peak now  suggested  lost now  suggested
    cam        500B       700B      100%       100%      400B       200B
    ais        500B       300B       20%        33%        0B         0B
    """
  nothing = "No better division of the 1kB was found."
  with_tool(() => {
    expect_advice(tracker_plan("", "least 300B"), printed, advised, exit_code: 1)
    expect_advice(tracker_plan("", "least 500B"), printed, nothing, exit_code: 1)
  })
}

test "a `least` also holds when the advice only lowers a peak" with scenarios {
  plan = tracker_plan("", "least 400B", packets: 4)
  printed = """
    Contacts
    start     station  carried      store   new  repeats  missed  fill before  after
    00:00:20  G        500B of 1kB  cam    400B        -       -          80%     0%
                                    ais    100B        -       -          20%     0%

    Stores, with their packets at 00:00:30
    store  mode       size  peak fill  last fill  produced  confirmed  stored  overwritten  refused
    cam    overwrite  500B        80%         0%         4          4       0            0        0
    ais    overwrite  500B        20%         0%         1          1       0            0        0

    Nothing is lost.
    """
  advised = """
    A better division of the 1kB lowers the highest peak from 80% to 66%
    store  size now  suggested  peak now  suggested  lost now  suggested
    cam        500B       600B       80%        66%        0B         0B
    ais        500B       400B       20%        25%        0B         0B
    """
  with_tool(() => expect_advice(plan, printed, advised, exit_code: 0))
}

test "a store runs at its size, and only the advice brings it up to its `least`" with scenarios {
  plan = """
    store cam size 300B least 600B packet 100B overwrite
    store ais size 700B packet 100B overwrite
    observe cam at 0s for 4s rate 800bps
    observe ais at 0s for 4s rate 800bps
    contact G at 20s for 10s rate 800bps
    """
  printed = """
    Contacts
    start     station  carried      store   new  repeats  missed  fill before  after
    00:00:20  G        700B of 1kB  cam    300B        -       -         100%     0%
                                    ais    400B        -       -          57%     0%

    Stores, with their packets at 00:00:30
    store  mode       size  peak fill  last fill  produced  confirmed  stored  overwritten  refused
    cam    overwrite  300B       100%         0%         4          3       0            1        0
    ais    overwrite  700B        57%         0%         4          4       0            0        0

    Lost: 100B
    store  cause        packets  size  observed from        to
    cam    overwritten  0-0      100B       00:00:00  00:00:01
    """
  advised = """
    A better division of the 1kB loses nothing
    store  size now  suggested  peak now  suggested  lost now  suggested
    cam        300B       600B      100%        66%      100B         0B
    ais        700B       400B       57%       100%        0B         0B
    """
  with_tool(() => expect_advice(plan, printed, advised, exit_code: 1))
}

test "least sizes can take exactly the memory, and needn't be whole packets" with scenarios {
  plan = """
    store sar size 512B packet 128B protected least 1KiB
    store ais size 700B packet 100B overwrite least 333B
    store hk size 195B packet 50B overwrite least 20B
    observe sar at 0s for 7s rate 1024bps
    observe ais at 0s for 2s rate 800bps
    observe hk at 0s for 1s rate 400bps
    contact G at 10s for 10s rate 2kbps reports 2s delay 1s
    """
  printed = """
    Contacts
    start     station  carried        store   new  repeats  missed  fill before  after
    00:00:10  G        762B of 2.5kB  sar    512B        -       -         100%     0%
                                      ais    200B        -       -          28%     0%
                                      hk      50B        -       -          33%     0%

    Stores, with their packets at 00:00:20
    store  mode       size  peak fill  last fill  produced  confirmed  stored  overwritten  refused
    sar    protected  512B       100%         0%         7          4       0            0        3
    ais    overwrite  700B        28%         0%         2          2       0            0        0
    hk     overwrite  195B        33%         0%         1          1       0            0        0

    Lost: 384B
    store  cause    packets  size  observed from        to
    sar    refused  4-6      384B       00:00:04  00:00:07
    """
  advised = """
    A better division of the 1.407kB loses nothing
    store  size now  suggested  peak now  suggested  lost now  suggested
    sar        512B       1KiB      100%        87%      384B         0B
    ais        700B       333B       28%        66%        0B         0B
    hk         195B        50B       33%       100%        0B         0B
    """
  with_tool(() => expect_advice(plan, printed, advised, exit_code: 1))
}

// ## Stores that are short of their `least`

test "with nothing to suggest, the advice names each store that's short of its `least`"
    with scenarios {
  plan = """
    store hk size 1kB packet 100B protected least 1KiB
    store cam size 500B packet 100B overwrite least 150B
    store ais size 100B packet 100B overwrite least 200B
    observe cam at 0s for 1s rate 800bps
    """
  printed = """
    There are no contacts.

    Stores, with their packets at 00:00:01
    store  mode       size  peak fill  last fill  produced  confirmed  stored  overwritten  refused
    hk     protected   1kB         0%         0%         0          0       0            0        0
    cam    overwrite  500B        20%        20%         1          0       1            0        0
    ais    overwrite  100B         0%         0%         0          0       0            0        0

    Nothing is lost.
    """
  advised = """
    No better division of the 1.6kB was found.
    hk has 1kB, short of its least of 1KiB.
    ais has 100B, short of its least of 200B.
    """
  with_tool(() => expect_advice(plan, printed, advised, exit_code: 0))
}

// Bringing ais up to its least would make sar refuse more.
test "a short store is named before the line that says no division is enough" with scenarios {
  plan = """
    store sar size 500B packet 100B protected
    store ais size 100B packet 100B overwrite least 300B
    observe sar at 0s for 9s rate 800bps
    observe ais at 0s for 9s rate 800bps
    """
  printed = """
    There are no contacts.

    Stores, with their packets at 00:00:09
    store  mode       size  peak fill  last fill  produced  confirmed  stored  overwritten  refused
    sar    protected  500B       100%       100%         9          0       5            0        4
    ais    overwrite  100B       100%       100%         9          0       1            8        0

    Lost: 1.2kB
    store  cause        packets  size  observed from        to
    sar    refused      5-8      400B       00:00:05  00:00:09
    ais    overwritten  0-7      800B       00:00:00  00:00:08
    """
  advised = """
    No better division of the 600B was found.
    ais has 100B, short of its least of 300B.
    No division can save it all: the instruments produce 1.2kB more than the contacts can carry and the memory can hold.
    """
  with_tool(() => expect_advice(plan, printed, advised, exit_code: 1))
}

// ## Savings that the search has to find

test "a store isn't left to lose data for room that the other doesn't need" with scenarios {
  plan = """
    store cam size 1500B packet 100B overwrite
    store gps size 500B packet 100B protected
    observe cam at 2s for 11s rate 800bps every 27s times 3
    observe gps at 10s for 1s rate 800bps every 27s times 3
    contact A at 13s for 3s rate 1600bps every 27s times 3 delay 6s
    contact B at 0s for 6s rate 800bps every 27s times 3 no-uplink
    fade at 40s for 1s
    """
  printed = """
    Contacts
    start     station        carried       store   new  repeats  missed  fill before  after
    00:00:00  B (no uplink)  300B of 600B  cam    300B        -       -           0%    26%
                                           gps       -        -       -           0%     0%
    00:00:13  A              600B of 600B  cam    600B        -       -          73%    53%
                                           gps       -        -       -          20%    20%
    00:00:27  B (no uplink)  600B of 600B  cam    500B        -       -          53%    80%
                                           gps    100B        -       -          20%    20%
    00:00:40  A              600B of 600B  cam    600B        -    200B         100%    53%
                                           gps       -        -       -          40%    20%
    00:00:54  B (no uplink)  600B of 600B  cam    500B        -       -          53%    80%
                                           gps    100B        -       -          20%    20%
    00:01:07  A              600B of 600B  cam    600B        -       -         100%    53%
                                           gps       -        -       -          40%    20%

    Stores, with their packets at 00:01:10
    store  mode        size  peak fill  last fill  produced  confirmed  stored  overwritten  refused
    cam    overwrite  1.5kB       100%        53%        33         29       2            2        0
    gps    protected   500B        40%        20%         3          2       1            0        0

    Lost: 200B
    store  cause        packets  size  observed from        to
    cam    overwritten  14-15    200B       00:00:32  00:00:34
    """
  advised = """
    A better division of the 2kB saves 100B, and still loses 100B
    store  size now  suggested  peak now  suggested  lost now  suggested
    cam       1.5kB      1.8kB      100%       100%      200B       100B
    gps        500B       200B       40%       100%        0B         0B
    """
  with_tool(() => expect_advice(plan, printed, advised, exit_code: 1))
}

test "a `least` just under a store's size doesn't hide a saving" with scenarios {
  plan = """
    store hk size 1250B packet 100B protected least 1kB
    store gps size 1250B packet 100B protected least 1kB
    store events size 1250B packet 100B protected least 1kB
    store log size 1250B packet 100B protected least 1kB
    store cam size 500kB packet 1kB overwrite
    store radar size 1MB packet 1kB protected
    observe cam at 0s for 30m rate 8kbps
    observe radar at 0s for 5m rate 8kbps
    contact G at 1h for 10m rate 50kbps
    """
  printed = """
    Contacts
    start     station  carried         store     new  repeats  missed  fill before  after
    01:00:00  G        800kB of 3.7MB  hk          -        -       -           0%     0%
                                       gps         -        -       -           0%     0%
                                       events      -        -       -           0%     0%
                                       log         -        -       -           0%     0%
                                       cam     500kB        -       -         100%     0%
                                       radar   300kB        -       -          30%     0%

    Stores, with their packets at 01:10:00
    store   mode         size  peak fill  last fill  produced  confirmed  stored  overwritten  refused
    hk      protected  1.25kB         0%         0%         0          0       0            0        0
    gps     protected  1.25kB         0%         0%         0          0       0            0        0
    events  protected  1.25kB         0%         0%         0          0       0            0        0
    log     protected  1.25kB         0%         0%         0          0       0            0        0
    cam     overwrite   500kB       100%         0%     1,800        500       0        1,300        0
    radar   protected     1MB        30%         0%       300        300       0            0        0

    Lost: 1.3MB
    store  cause        packets   size  observed from        to
    cam    overwritten  0-1299   1.3MB       00:00:00  00:21:40
    """
  advised = """
    A better division of the 1.505MB saves 701kB, and still loses 599kB
    store   size now  suggested  peak now  suggested  lost now  suggested
    hk        1.25kB        1kB        0%         0%        0B         0B
    gps       1.25kB        1kB        0%         0%        0B         0B
    events    1.25kB        1kB        0%         0%        0B         0B
    log       1.25kB        1kB        0%         0%        0B         0B
    cam        500kB    1.201MB      100%       100%     1.3MB      599kB
    radar        1MB      300kB       30%       100%        0B         0B
    """
  with_tool(() => expect_advice(plan, printed, advised, exit_code: 1))
}

// Three idle stores have 24B each to give, and the saving needs room from a store that loses data.
test "memory goes from one store that loses data to another" with scenarios {
  plan = """
    store s1 size 1KiB packet 100B protected least 1kB
    store s2 size 1KiB packet 100B protected least 1kB
    store s3 size 1KiB packet 100B protected least 1kB
    store once size 50kB packet 1kB overwrite
    store often size 50kB packet 1kB overwrite
    store radar size 40kB packet 1kB protected
    observe once at 0s for 60s rate 8kbps
    observe often at 0s for 80s rate 8kbps every 5m times 4
    observe radar at 0s for 40s rate 8kbps
    contact Kiruna at 2m for 2s rate 1Mbps every 5m times 4
    """
  printed = """
    Contacts
    start     station  carried         store   new  repeats  missed  fill before  after
    00:02:00  Kiruna   140kB of 250kB  s1        -        -       -           0%     0%
                                       s2        -        -       -           0%     0%
                                       s3        -        -       -           0%     0%
                                       once   50kB        -       -         100%     0%
                                       often  50kB        -       -         100%     0%
                                       radar  40kB        -       -         100%     0%
    00:07:00  Kiruna   50kB of 250kB   s1        -        -       -           0%     0%
                                       s2        -        -       -           0%     0%
                                       s3        -        -       -           0%     0%
                                       once      -        -       -           0%     0%
                                       often  50kB        -       -         100%     0%
                                       radar     -        -       -           0%     0%
    00:12:00  Kiruna   50kB of 250kB   s1        -        -       -           0%     0%
                                       s2        -        -       -           0%     0%
                                       s3        -        -       -           0%     0%
                                       once      -        -       -           0%     0%
                                       often  50kB        -       -         100%     0%
                                       radar     -        -       -           0%     0%
    00:17:00  Kiruna   50kB of 250kB   s1        -        -       -           0%     0%
                                       s2        -        -       -           0%     0%
                                       s3        -        -       -           0%     0%
                                       once      -        -       -           0%     0%
                                       often  50kB        -       -         100%     0%
                                       radar     -        -       -           0%     0%

    Stores, with their packets at 00:17:02
    store  mode       size  peak fill  last fill  produced  confirmed  stored  overwritten  refused
    s1     protected  1KiB         0%         0%         0          0       0            0        0
    s2     protected  1KiB         0%         0%         0          0       0            0        0
    s3     protected  1KiB         0%         0%         0          0       0            0        0
    once   overwrite  50kB       100%         0%        60         50       0           10        0
    often  overwrite  50kB       100%         0%       320        200       0          120        0
    radar  protected  40kB       100%         0%        40         40       0            0        0

    Lost: 130kB
    store  cause        packets  size  observed from        to
    once   overwritten  0-9      10kB       00:00:00  00:00:10
    often  overwritten  0-29     30kB       00:00:00  00:00:30
    often  overwritten  80-109   30kB       00:05:00  00:05:30
    often  overwritten  160-189  30kB       00:10:00  00:10:30
    often  overwritten  240-269  30kB       00:15:00  00:15:30
    """
  advised = """
    A better division of the 143.072kB saves 90kB, and still loses 40kB
    store  size now  suggested  peak now  suggested  lost now  suggested
    s1         1KiB       1KiB        0%         0%        0B         0B
    s2         1KiB       1KiB        0%         0%        0B         0B
    s3         1KiB       1KiB        0%         0%        0B         0B
    once       50kB       20kB      100%       100%      10kB       40kB
    often      50kB       80kB      100%       100%     120kB         0B
    radar      40kB       40kB      100%       100%        0B         0B
    """
  with_tool(() => expect_advice(plan, printed, advised, exit_code: 1))
}
