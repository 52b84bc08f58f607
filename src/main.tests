// These tests run the real main on a simulated machine.
import server/scenarios { CommandResult, run_command, start_command, write_file }
import ./fixtures { parse }

const readme: [u8] = embed "../README.md"
const first: [u8] = embed "../missions/first.txt"
const office: [u8] = embed "../missions/office.txt"
const office_output: [u8] = embed "../test/office.out"
const orbits: [u8] = embed "../missions/orbits.txt"
const orbits_output: [u8] = embed "../test/orbits.out"

const columns = "      time  battery   flywheel  event    target  details"
const one_orbit = "run for=2h\neclipse from=55m to=90m"
const short_comet = "target comet at=0 from=30s to=50s exposure=5s must=on"
const at_rest = "At 0:10:00.00 the battery is at 100% and the flywheel at 0 rpm."
const both_taken = ["2 pictures taken, 0 opportunities lost", "Must-haves: 1 of 1 taken"]

fn with_tool(scene: fn()) {
  scenarios.run(main, autostart: false, files: [("office.txt", office.utf8_lossy())], scene)
}

// Expects a mission to print exactly these lines.
fn expect_output(options: Str, mission: [Str], lines: [Str]) {
  with_tool(() => {
    expect run_command(options, input: mission.join("\n"))
      == CommandResult { stdout: lines.join("\n") + "\n" }
  })
}

// Expects these totals of a mission whose lamp is at 180 degrees.
fn expect_totals(lines: [Str], totals: [Str]) {
  expect_output("--show totals", ["lamp at=180", lines.join("\n")], totals)
}

// Expects these rows and totals of five minutes with no drift, and the lamp at 180 degrees.
fn expect_list(options: Str, targets: [Str], lines: [Str]) {
  expect_output(
    options,
    ["run for=5m", "lamp at=180", "craft drift=0", targets.join("\n")],
    [columns, lines.join("\n"), "At 0:05:00.00 the battery is at 100% and the flywheel at 0 rpm."],
  )
}

// Expects these totals of a poster that takes most of the battery, and a comet that's a must-have.
fn expect_poster_and_comet(poster: Str, comet: Str, totals: [Str]) {
  expect_totals(
    [
      "run for=10m",
      "craft drift=0 friction=off",
      "target poster at=180 exposure=95s {poster}",
      "target comet at=0 from=2m must=on {comet}",
    ],
    totals + [at_rest],
  )
}

// ---- The command ----

test "the README's first mission runs as it's shown" with scenarios {
  blocks = readme.utf8_lossy().split_text("```").map(block => Text(block.trim_prefix("text\n")))
  (mission, output) = (blocks[1], blocks[3])
  expect mission == first.utf8_lossy()
  with_tool(() => {
    expect run_command("", input: mission) == CommandResult { stdout: output }
    expect run_command("--show totals", input: mission.replace("to=1m8s", "to=1m20s")).stdout
      .starts_with("3 pictures taken, 0 opportunities lost\n")
  })
}

test "the sample mission, from a file or from standard input" with scenarios {
  with_tool(() => {
    expected = CommandResult { stdout: office_output.utf8_lossy() }
    expect run_command("office.txt") == expected
    expect run_command("", input: office.utf8_lossy()) == expected
  })
}

test "the sample mission with eclipses" with scenarios {
  with_tool(() => {
    expect run_command("", input: orbits.utf8_lossy())
      == CommandResult { stdout: orbits_output.utf8_lossy() }
  })
}

test "a mission file's last window is cut short by the end of the run" with scenarios {
  mission = [
    "# The run's end cuts the third window short.",
    "run for=2m21s",
    "lamp at=180",
    "craft drift=0",
    "",
    "target door at=0 from=20s to=30s every=1m exposure=2s",
  ]
  lines = [
    columns,
    "0:00:22.00      99%      0 rpm  picture  door    shot at 0:00:20.00, within 0.000°",
    "0:01:22.00      99%      0 rpm  picture  door    shot at 0:01:20.00, within 0.000°",
    "0:02:08.22     100%      0 rpm  LOST     door    0:02:20.00 to 0:02:21.00: no time to turn and shoot",
    "",
    "2 pictures taken, 1 opportunity lost",
    "  1: no time to turn and shoot",
    "At 0:02:21.00 the battery is at 100% and the flywheel at 0 rpm.",
  ]
  with_tool(() => {
    write_file("plan.txt", mission.join("\n") + "\n")
    expect run_command("plan.txt") == CommandResult { stdout: lines.join("\n") + "\n" }
  })
}

test "--show chooses how much is listed" with scenarios {
  // In the first two seconds, the camera and the electronics draw 3.2 J and the lamp gives 2 J.
  mission = "run for=1m\nlamp at=180\nbattery joules=100\ntarget ahead at=0 exposure=2s"
  move = "0:00:00.00     100%      0 rpm  plan     ahead   turning to it\n"
  picture = "0:00:02.00      98%      0 rpm  picture  ahead   shot at 0:00:00.00, within 0.000°\n"
  totals = "1 picture taken, 0 opportunities lost\n"
    + "At 0:01:00.00 the battery is at 100% and the flywheel at 0 rpm.\n"
  with_tool(() => {
    expect run_command("--show totals", input: mission).stdout == totals
    expect run_command("", input: mission).stdout == "{columns}\n{picture}\n{totals}"
    expect run_command("--show moves", input: mission).stdout
      == "{columns}\n{move}{picture}\n{totals}"
  })
}

test "each kind of failure has its message and its exit code" with scenarios {
  with_tool(() => {
    expect run_command("", input: "run for=1m\nlamp\n")
      == CommandResult { exit_code: 1, stderr: "desksat: line 2: at= is missing\n" }
    expect run_command("", input: "")
      == CommandResult { exit_code: 1, stderr: "desksat: a run line is needed\n" }
    expect run_command("", input: "run for=1h\nlamp at=180\neclipse from=10m to=20m every=10m\n")
      == CommandResult {
        exit_code: 1,
        stderr: "desksat: line 3: every= must be longer than the eclipse\n",
      }

    expect run_command(
      "",
      input: "run for=5m\nlamp at=180\ncraft drift=0\ntarget comet at=0 must=yes\n",
    ) == CommandResult { exit_code: 1, stderr: "desksat: line 4: must= must be on or off\n" }

    expect run_command("nowhere.txt") == CommandResult {
      exit_code: 2,
      stderr: "desksat: \"nowhere.txt\": no such file or folder\n",
    }

    expect run_command("--show all").exit_code == 2
  })
}

test "a reader that goes away ends the tool with 141" with scenarios {
  with_tool(() => {
    process = start_command("office.txt")
    process.close_output()
    expect process.wait_for_exit(1m) == 141
  })
}

// Changes one byte of the sample, or cuts it off there.
test "a damaged mission is refused or flown, and never panics" (position: u16, new_byte: u8?) {
  var input = copy office
  index = Int(position) % input.size
  if new_byte is some(byte) { input[index] = byte } else { input.truncate(index) }
  mission = parse(input.utf8_lossy()) catch _ { return }
  report.write(mission, :moves, Crew { scouts: 0 }, _ => {})
}

// ---- The totals ----

test "the totals give the lowest end of an eclipse, and the earliest wins a tie" with scenarios {
  expect_totals(
    ["run for=3h1m", "eclipse from=55m to=90m every=90m", "craft drift=0"],
    [
      "0 pictures taken, 0 opportunities lost",
      "2 eclipses, with the battery down to 30% at 1:30:00.00",
      "At 3:01:00.00 the battery is at 48% and the flywheel at 0 rpm.",
    ],
  )
}

test "an eclipse that the run cuts short counts, and ends with the run" with scenarios {
  // The first takes 60 J, the minute of light gives back 54 J, and the second takes 57 J.
  expect_totals(
    ["run for=20m30s", "eclipse to=10m every=11m", "craft drift=0"],
    [
      "0 pictures taken, 0 opportunities lost",
      "2 eclipses, with the battery down to 79% at 0:20:30.00",
      "At 0:20:30.00 the battery is at 79% and the flywheel at 0 rpm.",
    ],
  )
}

test "the totals count the must-haves, between the losses and the eclipses" with scenarios {
  expect_totals(
    [
      "run for=6m",
      "craft drift=0",
      "eclipse from=5m to=6m",
      "target comet at=0 from=20s to=45s every=2m exposure=20s must=on",
      "target flare at=0 from=20s to=35s exposure=10s must=on",
    ],
    [
      "3 pictures taken, 1 opportunity lost",
      "  1: no time to turn and shoot",
      "Must-haves: 3 of 4 taken",
      "1 eclipse, with the battery down to 98% at 0:06:00.00",
      "At 0:06:00.00 the battery is at 98% and the flywheel at 0 rpm.",
    ],
  )
}

test "the must-haves' count has commas, and leaves out one that strayed" with scenarios {
  expect_totals(
    [
      "run for=1000h",
      "craft friction=off",
      "target door at=0 to=1m every=1h must=on",
      "target keyhole at=180 from=10m to=11m tolerance=0.001 must=on",
      "target plant at=0 from=20m",
    ],
    [
      "1,001 pictures taken, 1 opportunity lost",
      "  1: strayed out of tolerance",
      "Must-haves: 1,000 of 1,001 taken",
      "At 1000:00:00.00 the battery is at 100% and the flywheel at 0 rpm.",
    ],
  )
}

// ---- The flywheel ----

test "with fans and friction off, the flywheel ends up with all of the first spin" with scenarios {
  // 30 degrees a second is 5 rpm, and the flywheel has 1/200 of the craft's inertia.
  mission = """
    run for=5m
    lamp at=180
    craft spin=30.001 fans=off friction=off
    target a at=120
    target b at=240
    """
  with_tool(() => {
    expect run_command("--show totals", input: mission).stdout.ends_with("flywheel at 1000 rpm.\n")
  })
}

test "a clockwise spin ends up in the flywheel as a negative speed" with scenarios {
  expect_totals(
    [
      "run for=5m",
      "craft spin=-30.001 fans=off friction=off",
      "target door at=120",
      "target shelf at=240",
    ],
    [
      "2 pictures taken, 0 opportunities lost",
      "At 0:05:00.00 the battery is at 100% and the flywheel at -1000 rpm.",
    ],
  )
}

test "a fast flywheel doesn't lose a window that has time to spare" with scenarios {
  (setup, door, last) = each(
    (
      "run for=2h\nbattery charge=10\ncraft spin=89 fans=off",
      "at=180",
      "At 2:00:00.00 the battery is at 100% and the flywheel at 2967 rpm.",
    ),
    ("run for=10m\nbattery charge=10\ncraft spin=80", "at=0 from=1m to=2m", at_rest),
    ("run for=10m\ncraft spin=200", "at=0 to=1m", at_rest),
  )
  taken = "1 picture taken, 0 opportunities lost"
  expect_totals([setup, "target door {door}"], [taken, last])
  expect_totals([setup, "target door {door} must=on"], [taken, "Must-haves: 1 of 1 taken", last])
}

test "a craft without fans stops, recharges where it is, and shoots" with scenarios {
  expect_output(
    "",
    [
      "run for=2h",
      "lamp at=180",
      "battery charge=10",
      "craft spin=89 fans=off",
      "target door at=180",
    ],
    [
      columns,
      "0:01:22.18      23%   2674 rpm  picture  door    shot at 0:01:21.18, within 0.053°",
      "",
      "1 picture taken, 0 opportunities lost",
      "At 2:00:00.00 the battery is at 100% and the flywheel at 2967 rpm.",
    ],
  )
}

test "a month of eclipses doesn't fill the flywheel of a craft without fans" with scenarios {
  mission = """
    run for=30d
    lamp at=180
    craft fans=off drift={each("0.01", "0.5")}
    eclipse from=55m to=90m every=90m
    target door at=270 from=20m to=25m every=1d
    """
  with_tool(() => {
    expect run_command("--show totals", input: mission).stdout.lines()[0]
      == "30 pictures taken, 0 opportunities lost"
  })
}

test "rounding leaves 33 rpm in the flywheel after a month of orbits" with scenarios {
  expect_totals(
    [
      "run for=30d",
      "craft fans=off",
      "eclipse from=55m to=90m every=90m",
      "target door at=270 from=20m to=25m every=1d",
    ],
    [
      "30 pictures taken, 0 opportunities lost",
      "480 eclipses, with the battery down to 29% at 1:30:00.00",
      "At 720:00:00.00 the battery is at 29% and the flywheel at 33 rpm.",
    ],
  )
}

// ---- Visits to the lamp ----

test "a window that's lost on the spot doesn't end another's recharge" with scenarios {
  expect_output(
    "--show moves",
    [
      "run for=10m",
      "lamp at=180",
      "battery charge=10",
      "craft drift=0",
      "target door at=0 exposure=10s",
      "target moth at=0 from=30s to=31s exposure=2s",
    ],
    [
      columns,
      "0:00:00.00      10%      0 rpm  plan     door    recharging first",
      "0:00:18.22      15%      0 rpm  LOST     moth    0:00:30.00 to 0:00:31.00: no time to turn and shoot",
      "0:00:56.10      26%      0 rpm  plan     door    turning to it",
      "0:01:06.10      24%      0 rpm  picture  door    shot at 0:00:56.10, within 0.000°",
      "",
      "1 picture taken, 1 opportunity lost",
      "  1: no time to turn and shoot",
      at_rest,
    ],
  )
}

test "a less urgent must-have doesn't cost the one in hand its picture" with scenarios {
  expect_totals(
    [
      "run for=10m",
      "craft friction={each("off", "on")}",
      "target poster at=180 from=20s to=45s exposure=20s",
      "target comet at=90 from=46s to=61s exposure=5s tolerance=0.3 must=on",
      "target moon at=0 from=56s must=on",
    ],
    ["3 pictures taken, 0 opportunities lost", "Must-haves: 2 of 2 taken", at_rest],
  )
}

test "a window that comes up on the way to the lamp spoils no picture" with scenarios {
  expect_totals(
    [
      "run for=10m",
      "craft friction=off",
      "target poster at=150 from=20s to=35s exposure=10s",
      "target comet at=270 from=36s to=66s exposure=20s tolerance=0.3",
      "target moon at=0 from=43s",
    ],
    ["3 pictures taken, 0 opportunities lost", at_rest],
  )
}

// ---- Eclipses ----

test "a picture has to leave enough for the rest of its eclipse" with scenarios {
  mission = """
    run for=91m
    lamp at=180
    eclipse from=55m to=90m
    craft drift=0
    target small at=0 from=60m to=61m exposure=2s
    target big at=0 from=70m to=71m exposure=20s
    target dawn at=0 from=89m55s to=90m5s exposure=10s
    """
  lines = [
    columns,
    "1:00:02.00      88%      0 rpm  picture  small   shot at 1:00:00.00, within 0.000°",
    "1:09:48.22      69%      0 rpm  LOST     big     1:10:00.00 to 1:11:00.00: would use the reserve"
      + " (needs 164.275 J with 118.000 for the eclipse, 148.178 to spare)",
    "1:30:05.00      25%      0 rpm  picture  dawn    shot at 1:29:55.00, within 0.000°",
    "",
    "2 pictures taken, 1 opportunity lost",
    "  1: would use the reserve",
    "1 eclipse, with the battery down to 26% at 1:30:00.00",
    "At 1:31:00.00 the battery is at 42% and the flywheel at 0 rpm.\n",
  ]
  with_tool(() => {
    expect run_command("", input: mission) == CommandResult { stdout: lines.join("\n") }
  })
}

test "a picture that's just before an eclipse has to leave enough for it" with scenarios {
  expect_totals(
    [
      one_orbit,
      "craft drift=0",
      "target early at=0 from=40m to=45m exposure=50s",
      "target late at=180 from=54m to=55m exposure=50s",
    ],
    [
      "1 picture taken, 1 opportunity lost",
      "  1: would use the reserve",
      "1 eclipse, with the battery down to 30% at 1:30:00.00",
      "At 2:00:00.00 the battery is at 100% and the flywheel at 0 rpm.",
    ],
  )
}

test "a picture waits for a recharge, and a more urgent one goes first" with scenarios {
  expect_totals(
    [
      one_orbit,
      "craft drift=0",
      "target big at=0 from=80m to=100m exposure=20s",
      "target quick at=0 from=85m to=86m exposure=4s",
    ],
    [
      "2 pictures taken, 0 opportunities lost",
      "1 eclipse, with the battery down to 28% at 1:30:00.00",
      "At 2:00:00.00 the battery is at 100% and the flywheel at 0 rpm.",
    ],
  )
}

test "a picture waits for the lamp even with a flat battery, and says so" with scenarios {
  lines = [one_orbit, "battery joules=100", "craft drift=0", "target door at=0 from=80m to=100m"]
  expect_totals(lines, [
    "1 picture taken, 0 opportunities lost",
    "1 eclipse, with the battery down to 0% at 1:30:00.00",
    "At 2:00:00.00 the battery is at 100% and the flywheel at 0 rpm.",
  ])
  with_tool(() => {
    moves = run_command("--show moves", input: "lamp at=180\n" + lines.join("\n")).stdout
    expect moves.lines()[1]
      == "1:19:48.22       0%      0 rpm  plan     door    waiting for the lamp to come back"
  })
}

test "a picture waits for the lamp to come back, and then recharges" with scenarios {
  expect_output(
    "--show moves",
    [
      "run for=10m",
      "lamp at=180",
      "battery charge=20",
      "craft drift=0",
      "eclipse to=2m",
      "target door at=0",
    ],
    [
      columns,
      "0:00:00.00      20%      0 rpm  plan     door    waiting for the lamp to come back",
      "0:02:00.00      16%      0 rpm  plan     door    recharging first",
      "0:02:16.10      20%      0 rpm  plan     door    turning to it",
      "0:02:17.10      20%      0 rpm  picture  door    shot at 0:02:16.10, within 0.000°",
      "",
      "1 picture taken, 0 opportunities lost",
      "1 eclipse, with the battery down to 16% at 0:02:00.00",
      at_rest,
    ],
  )
}

test "the moves say when it's the lamp that a picture waits for" with scenarios {
  mission = "{one_orbit}\nlamp at=180\nbattery joules=100\ntarget door at=0 from=54m"
  with_tool(() => {
    moves = run_command("--show moves", input: mission).stdout.lines()[1..5]
    expect moves.map(line => line[..10] + (line.cut_text("door   ").1 else "")) == [
      "0:53:48.22 recharging first",
      "0:55:00.00 waiting for the lamp to come back",
      "1:30:00.00 recharging first",
      "1:30:28.49 turning to it",
    ]
  })
}

test "a picture waits for the gyro to be corrected if it can, or else is tried anyway"
    with scenarios {
  expect_totals(
    [
      one_orbit,
      "battery joules=1000",
      "craft friction=off",
      "target short at=0 from=70m to=71m",
      "target long at=0 from=80m to=100m",
    ],
    [
      "1 picture taken, 1 opportunity lost",
      "  1: strayed out of tolerance",
      "1 eclipse, with the battery down to 78% at 1:30:00.00",
      "At 2:00:00.00 the battery is at 100% and the flywheel at 0 rpm.",
    ],
  )
}

test "a year of orbits passes quickly, though the battery goes flat in each" with scenarios {
  expect_totals(
    [
      "run for=365d30m",
      "eclipse from=55m to=90m every=90m",
      "battery joules=100",
      "craft friction=off",
      "target door at=90 from=20m to=25m every=1d",
    ],
    [
      "366 pictures taken, 0 opportunities lost",
      "5,840 eclipses, with the battery down to 0% at 1:30:00.00",
      "At 8760:30:00.00 the battery is at 100% and the flywheel at 0 rpm.",
    ],
  )
}

// ---- Giving way ----

test "a long exposure waits for a short window to pass" with scenarios {
  expect_output(
    "--show moves",
    [
      "run for=5m",
      "lamp at=180",
      "craft drift=0",
      "target poster at=0 exposure=40s",
      "target door at=0 from=30s to=35s exposure=2s",
    ],
    [
      columns,
      "0:00:00.00     100%      0 rpm  plan     poster  waiting for a more urgent window to pass",
      "0:00:18.22     100%      0 rpm  plan     door    turning to it",
      "0:00:32.00      99%      0 rpm  picture  door    shot at 0:00:30.00, within 0.000°",
      "0:00:32.00      99%      0 rpm  plan     poster  turning to it",
      "0:01:12.00      91%      0 rpm  picture  poster  shot at 0:00:32.00, within 0.000°",
      "",
      "2 pictures taken, 0 opportunities lost",
      "At 0:05:00.00 the battery is at 100% and the flywheel at 0 rpm.",
    ],
  )
}

// ---- Leaving a must-have its time ----

test "a must-have goes before an ordinary window that closes sooner" with scenarios {
  plant = "target plant at=0 from=20s to=35s exposure=10s"
  comet = "target comet at=0 from=20s to=45s exposure=20s"
  expect_list(
    "",
    [plant, "{comet} must=on"],
    [
      "0:00:40.00      96%      0 rpm  picture  comet   shot at 0:00:20.00, within 0.000°",
      "0:00:40.00      96%      0 rpm  LOST     plant   0:00:20.00 to 0:00:35.00: no time to turn and shoot",
      "",
      "1 picture taken, 1 opportunity lost",
      "  1: no time to turn and shoot",
      "Must-haves: 1 of 1 taken",
    ],
  )
  expect_list(
    "",
    [plant, "{comet} must=off"],
    [
      "0:00:30.00      98%      0 rpm  picture  plant   shot at 0:00:20.00, within 0.000°",
      "0:00:30.00      98%      0 rpm  LOST     comet   0:00:20.00 to 0:00:45.00: no time to turn and shoot",
      "",
      "1 picture taken, 1 opportunity lost",
      "  1: no time to turn and shoot",
    ],
  )
}

test "an ordinary picture waits for a must-have that it would run into" with scenarios {
  expect_list(
    "--show moves",
    ["target poster at=0 to=2m exposure=60s", short_comet],
    [
      "0:00:00.00     100%      0 rpm  plan     poster  waiting for a more urgent window to pass",
      "0:00:18.22     100%      0 rpm  plan     comet   turning to it",
      "0:00:35.00      99%      0 rpm  picture  comet   shot at 0:00:30.00, within 0.000°",
      "0:00:35.00      99%      0 rpm  plan     poster  turning to it",
      "0:01:35.00      87%      0 rpm  picture  poster  shot at 0:00:35.00, within 0.000°",
      "",
      "2 pictures taken, 0 opportunities lost",
      "Must-haves: 1 of 1 taken",
    ],
  )
}

test "a picture may end 11.78 s before a must-have's last start, and no later" with scenarios {
  expect_list(
    "",
    ["target poster at=0 to=1m exposure=33.22s", short_comet],
    [
      "0:00:33.22      93%      0 rpm  picture  poster  shot at 0:00:00.00, within 0.000°",
      "0:00:38.22      92%      0 rpm  picture  comet   shot at 0:00:33.22, within 0.000°",
      "",
      "2 pictures taken, 0 opportunities lost",
      "Must-haves: 1 of 1 taken",
    ],
  )
  expect_list(
    "",
    ["target poster at=0 to=1m exposure=33.23s", short_comet],
    [
      "0:00:35.00      99%      0 rpm  picture  comet   shot at 0:00:30.00, within 0.000°",
      "0:00:35.00      99%      0 rpm  LOST     poster  0:00:00.00 to 0:01:00.00: no time to turn and shoot",
      "",
      "1 picture taken, 1 opportunity lost",
      "  1: no time to turn and shoot",
      "Must-haves: 1 of 1 taken",
    ],
  )
}

test "an ordinary window that opens first doesn't hide the must-have" with scenarios {
  expect_totals(
    [
      "run for=10m",
      "craft drift=0 friction=off",
      "target poster at=30 to=4m exposure=60s",
      "target clock at=300 from=20s to=8m",
      "target comet at=200 from=40s to=55s exposure=5s must=on",
    ],
    [
      "3 pictures taken, 0 opportunities lost",
      "Must-haves: 1 of 1 taken",
      "At 0:10:00.00 the battery is at 100% and the flywheel at 0 rpm.",
    ],
  )
}

test "a must-have with a long window doesn't hide a short one behind it" with scenarios {
  expect_totals(
    [
      "run for=10m",
      "craft drift=0",
      "target poster at=0 to=2m exposure=60s",
      "target comet at=0 from=30s to=50s exposure=5s must=on",
      "target moon at=0 from=25s must=on",
    ],
    ["3 pictures taken, 0 opportunities lost", "Must-haves: 2 of 2 taken", at_rest],
  )
}

test "a window that waits isn't looked at meanwhile, and keeps its place" with scenarios {
  targets = [
    "target poster at=0 to=1m exposure=50s",
    "target door at=0 from=15s to=20s",
    "target clock at=0 from=25s to=2m",
    short_comet,
  ]
  expect_list("--show moves", targets, [
    "0:00:00.00     100%      0 rpm  plan     poster  waiting for a more urgent window to pass",
    "0:00:03.22     100%      0 rpm  plan     door    turning to it",
    "0:00:16.00      99%      0 rpm  picture  door    shot at 0:00:15.00, within 0.000°",
    "0:00:18.22     100%      0 rpm  plan     comet   turning to it",
    "0:00:35.00      99%      0 rpm  picture  comet   shot at 0:00:30.00, within 0.000°",
    "0:00:35.00      99%      0 rpm  LOST     poster  0:00:00.00 to 0:01:00.00: no time to turn and shoot",
    "0:00:35.00      99%      0 rpm  plan     clock   turning to it",
    "0:00:36.00      98%      0 rpm  picture  clock   shot at 0:00:35.00, within 0.000°",
    "",
    "3 pictures taken, 1 opportunity lost",
    "  1: no time to turn and shoot",
    "Must-haves: 1 of 1 taken",
  ])
}

// ---- Leaving a must-have its charge ----

test "an ordinary picture waits rather than spend a must-have's charge" with scenarios {
  expect_poster_and_comet("", "to=3m exposure=60s", both_taken)
}

test "a picture waits for a must-have's charge, even if it's then too late" with scenarios {
  expect_poster_and_comet("to=2m", "to=3m exposure=60s", [
    "1 picture taken, 1 opportunity lost",
    "  1: no time to turn and shoot",
    "Must-haves: 1 of 1 taken",
  ])
}

test "a picture goes ahead if the next must-have has time to recharge" with scenarios {
  expect_poster_and_comet("to=2m", "to=6m exposure=60s", both_taken)
}

test "a picture goes ahead if the next must-have couldn't be paid for anyway" with scenarios {
  expect_poster_and_comet("to=2m", "to=5m exposure=2m30s", [
    "1 picture taken, 1 opportunity lost",
    "  1: would use the reserve",
    "Must-haves: 0 of 1 taken",
  ])
}
