// These tests run the real main on a simulated machine.
import server/scenarios { CommandResult, run_command }

// A packet is 1kB, so 8kbps is one packet a second.
const lossy_plan = """
  store camera size 10kB packet 1kB overwrite
  store radar size 20kB packet 1kB protected
  observe camera at 0s for 15s rate 8kbps
  observe radar at 0s for 8s rate 8kbps
  contact Kiruna at 1m for 12s rate 8kbps
  contact Troll at 2m for 5s rate 8kbps no-uplink
  fade at 1m for 2s
  """

// No store would overflow after the first contact starts, so the fuller one sends. That's the
// camera for 7 seconds, of which the first 2 are faded, and then radar, radar, camera, radar,
// radar.
const lossy_report = """
  Contacts
  start     station            carried       store   new  repeats  missed  fill before  after
  00:01:00  Kiruna             12kB of 12kB  camera  8kB        -     2kB         100%   100%
                                             radar   4kB        -       -          40%    20%
  00:02:00  Troll (no uplink)  5kB of 5kB    camera  1kB      2kB       -         100%   100%
                                             radar   2kB        -       -          20%    20%

  Stores, with their packets at 00:02:05
  store   mode       size  peak fill  last fill  produced  confirmed  stored  overwritten  refused
  camera  overwrite  10kB       100%       100%        15          9       1            5        0
  radar   protected  20kB        40%        20%         8          6       2            0        0

  Lost: 5kB
  store   cause        packets  size  observed from        to
  camera  overwritten  0-4       5kB       00:00:00  00:00:05
  """

fn with_tool(scene: fn()) {
  scenarios.run(main, autostart: false, files: [("lossy.plan", lossy_plan)], scene)
}

test "a plan that loses data" with scenarios {
  with_tool(() => {
    expect run_command("--no-advice {each("", "--quick ")}lossy.plan")
      == CommandResult { exit_code: 1, stdout: lossy_report + "\n" }
  })
}

// The camera needs 15 slots and the radar 8, and 20 with 10 would put the radar at 80%.
const lossy_advice = """
  A better division of the 30kB loses nothing
  store   size now  suggested  peak now  suggested  lost now  suggested
  camera      10kB       19kB      100%        78%       5kB         0B
  radar       20kB       11kB       40%        72%        0B         0B
  """

test "the advice follows the report" with scenarios {
  with_tool(() => {
    expect run_command("lossy.plan")
      == CommandResult { exit_code: 1, stdout: "{lossy_report}\n\n{lossy_advice}\n" }
  })
}

// Two stores with no contacts, whose instruments produce this many packets.
fn advice_for(first: Int, second: Int) -> Text {
  plan = """
    store a size 10kB packet 1kB overwrite
    store b size 10kB packet 1kB protected
    observe a at 0s for {first}s rate 8kbps
    observe b at 0s for {second}s rate 8kbps
    """
  run_command("-", input: plan).stdout
}

test "the advice says what it gains, and when no division is enough" with scenarios {
  with_tool(() => {
    expect advice_for(8, 2).contains("of the 20kB lowers the highest peak from 80% to 50%\n")
    expect advice_for(5, 5).ends_with("\nNo better division of the 20kB was found.\n")
    expect advice_for(21, 2).contains("of the 20kB saves 8kB, and still loses 3kB\n")
    expect advice_for(21, 2)
      .contains("No division can save it all: the instruments produce 3kB more")
    expect not advice_for(18, 2).contains("No division can")
  })
}

test "a protected store with no contacts keeps its first packets" with scenarios {
  with_tool(() => {
    plan = "store a size 2kB packet 1kB protected\nobserve a at 1d for 5s rate 8kbps"
    stdout = run_command("-", input: plan).stdout
    expect stdout.starts_with("There are no contacts.\n")
    expect stdout.contains("a      refused  2-4       3kB    1d 00:00:02  1d 00:00:05\n")
  })
}

test "a plan that loses nothing exits with 0" with scenarios {
  with_tool(() => {
    done = run_command("-", input: "store a size 2kB packet 1kB protected")
    expect done.exit_code == 0 and done.stdout.contains("Nothing is lost.\n")
  })
}

test "bad input exits with 2, and prints no report" with scenarios {
  with_tool(() => {
    expect run_command("x")
      == CommandResult { exit_code: 2, stderr: "recorder: \"x\": no such file or folder\n" }
    expect run_command("-", input: "")
      == CommandResult { exit_code: 2, stderr: "recorder: the plan has no stores\n" }
    expect run_command("-", input: "\nfade at 1s")
      == CommandResult { exit_code: 2, stderr: "recorder: line 2: `for` is missing\n" }
    expect run_command("").exit_code == 2
  })
}
