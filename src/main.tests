// These tests run the real main on a simulated machine. The shared readings and helpers come first,
// and then the tests by subject.
import codec
import file_details
import sim
import server/scenarios {
  CommandResult, check_all_or_nothing, check_concurrent, power_loss, read_file_bytes, remove_file,
  run_command, start_command, write_file,
}

const header = "sensor,time,value\n"
const pier_july = "pier,2024-07-01T14:00:00Z,24\n"
const roof_january = "roof,2024-01-05T03:00:00Z,-7.25\n"
const roof_july = "roof,2024-07-01T14:00:00Z,38.5\n"
const roof_july_night = "roof,2024-07-01T23:00:00Z,19\n"
const roof_august = "roof,2024-08-01T14:00:00Z,40\n"
const roof_september = "roof,2024-09-01T14:00:00Z,36\n"
const roof_october = "roof,2024-10-01T14:00:00Z,20\n"

// Its blocks 1 to 3 are the roof's July, its January and the pier's July.
const three_blocks = "{roof_july}{roof_july_night}{roof_january}{pier_july}"

// What a search of that store prints.
const everything = "{header}{pier_july}{roof_january}{roof_july}{roof_july_night}"

// Its blocks 1 and 2 are January and July.
const two_months = "{roof_january}{roof_july}"

// Its block 3 is the pier's cool February.
const hot_year = """
  pier,2023-12-31T23:00:00Z,36
  pier,2024-01-01T00:00:00Z,37
  pier,2024-02-10T12:00:00Z,20
  pier,2024-03-01T12:00:00Z,35
  pier,2024-05-01T12:00:00Z,38
  roof,2024-06-30T22:00:00Z,34.9
  roof,2024-06-30T23:00:00Z,36
  roof,2024-07-01T00:00:00Z,38.5
  roof,2024-07-01T01:00:00Z,35
  roof,2024-07-01T03:00:00Z,35.5
  roof,2024-07-01T12:00:00Z,19
  roof,2024-07-01T22:00:00Z,37
  roof,2024-07-03T01:00:00Z,36.5
  roof,2024-07-04T22:00:00Z,39
  """

const saved_one = CommandResult { stdout: "saved 1 reading\n" }
const removed_none = CommandResult { stdout: "removed 0 readings\n" }
const removed_one = CommandResult { stdout: "removed 1 reading\n" }
const removed_two = CommandResult { stdout: "removed 2 readings\n" }

fn with_machine(scene: fn()) { scenarios.run(main, autostart: false, () => scene()) }

// Runs a scene on a store in db that has these readings. Their lines are left in in.csv.
fn with_store(readings: Str, scene: fn()) {
  with_machine(() => {
    lines = readings.lines()
    write_file("in.csv", "{header}{lines.map(line => "{line}\n").join("")}")
    expect run_command("db create") == CommandResult {}
    expect run_command("db add in.csv") == CommandResult { stdout: "saved {lines.size} readings\n" }
    scene()
  })
}

fn failure(exit_code: Int, message: Str) -> CommandResult {
  CommandResult { exit_code, stderr: "readings: {message}\n" }
}

fn spells_output(lines: [Str], stderr: Str = "") -> CommandResult {
  stdout = "sensor,start,end,length,low,high\n" + lines.map(line => "{line}\n").join("")
  CommandResult { stdout, stderr }
}

fn salvaged(lines: Str) -> CommandResult {
  CommandResult {
    stdout: "{header}{lines}",
    stderr: "readings: warning: no checksum vouches for these readings, so look them over\n",
  }
}

fn contents(path: Str) -> List<u8> { read_file_bytes(path) else panic("the file is missing") }

// Makes July's file in `two_months` one that can't be opened, in each of two ways. Returns the
// error that it gives.
fn shut_july() -> Text {
  if each(true, false) {
    file_details.chmod("db/00000002.block", 0)
    return `"db/00000002.block": access is denied`
  }

  remove_file("db/00000002.block")
  file_details.make_symlink("00000002.block", "db/00000002.block")
  `"db/00000002.block": it's a symbolic link, which isn't followed`
}

// The command line.

test "a mistake on the command line exits with 2" with scenarios {
  with_store(three_blocks, () => {
    expect run_command("db add x") == failure(2, `"x": no such file or folder`)
    expect run_command("bd add in.csv")
      == failure(2, "bd isn't a store, as it has no catalog; `create` makes one")
    expect run_command("in.csv search").exit_code == 2
    expect run_command("in.csv create").exit_code == 2
    expect run_command(". create") == failure(2, ". isn't a store, and isn't empty")
    expect run_command("db search --min 2 --max 1").stderr.contains("--min is above --max")
    expect run_command("db search --min hot").exit_code == 2
  })
}

test "every command exits with 2 for a place that can't be a store" with scenarios {
  place = each("in.csv", "in.csv/db", "db/catalog", ".")
  with_store(three_blocks, () => {
    for command in [
      "create",
      "add",
      "correct",
      "remove",
      "search",
      "spells",
      "rebuild",
      "blocks",
      "give-up roof 2024-07",
    ] {
      outcome = run_command("{place} {command}", input: pier_july)
      expect outcome.exit_code == 2 and outcome.stdout == ""
    }

    expect run_command("db search").stdout == everything
  })
}

// The message has to name the first of the options.
fn expect_usage_error(command: Str, options: Str) {
  outcome = run_command("db {command} {options}")
  expect outcome.exit_code == 2 and outcome.stdout == ""
  expect outcome.stderr.contains(options.cut(' ').0)
}

test "a malformed or empty period exits with 2" with scenarios {
  command = each("search", "spells")
  with_store(hot_year, () => {
    mixed = "--from 2024-07-01 --until 2024-07-01T08:00:00Z"
    expect run_command("db {command} {mixed} --offset -07:59").exit_code == 0
    for options in [
      "--from 2024-07",
      "--until 2024-07-01T00:00:00",
      "--months 13",
      "--offset 8",
      "--from 2024-07-02 --until 2024-07-01",
      "--from 2024-07-01 --until 2024-07-01",
      "{mixed} --offset -08:00",
    ] {
      expect_usage_error(command, options)
    }
  })
}

test "a malformed option of spells exits with 2, as does --gap with --days" with scenarios {
  with_store(hot_year, () => {
    expect_usage_error("spells --min 35 --days", "--gap 2h")
    for options in [
      "--gap 1h --days", "--gap 0h", "--gap 5", "--at-least 0", "--at-least -1", "--at-least 1.5",
      "--min 2 --max 1",
    ] {
      expect_usage_error("spells", options)
    }

    for options in ["--gap 1h", "--days", "--at-least 1"] { expect_usage_error("search", options) }
  })
}

test "a reader that goes away ends the tool with 141" with scenarios {
  with_store(three_blocks, () => {
    process = start_command("db search")
    process.close_output()
    expect process.wait_for_exit(1m) == 141
  })
}

// Creating a store.

test "create leaves alone a catalog from the build before remove" with scenarios {
  older = codec.from_hex("16ce379a6cb5bad38310821a985fe9606001") else panic("that's hex")
  with_machine(() => {
    write_file("db/catalog", older)
    expect run_command("db create") == CommandResult {}
    expect contents("db/catalog") == older
  })
}

test "create succeeds on a store that may only be read" with scenarios {
  with_store(three_blocks, () => {
    file_details.chmod("db/catalog", 0o444)
    file_details.chmod("db", 0o555)
    expect run_command("db create") == CommandResult {}
  })
}

// Adding and correcting readings.

test "a correction shows in the next search" with scenarios {
  with_store(three_blocks, () => {
    correction = "roof,2024-01-05T03:00:00Z,41\n"
    expect run_command("db correct", input: correction).stdout == "saved 1 reading\n"
    expect run_command("db search --min 40").stdout == "{header}{correction}"
    expect run_command("db search --max 0").stdout == header
  })
}

test "untidy input is added and corrected, and each command shows the result" with scenarios {
  with_machine(() => {
    untidy = [
      "sensor, time, value",
      `"Oslo, north", 2024-07-01T16:00:00+02:00 ,31.50`,
      "",
      "roof,2024-07-01T14:00:00.000001Z,83.5",
      "roof,2024-07-01T23:00:00Z,19",
      "roof,2024-01-05T03:00:00Z,-7.25",
    ]

    expect run_command("db create") == CommandResult {}
    expect run_command("db add", input: untidy.join("\r\n"))
      == CommandResult { stdout: "saved 4 readings\n" }

    hot = "roof,2024-07-01T14:00:00.000001Z"
    expect run_command("db correct", input: "{hot},48.5\n{hot},38.5\n")
      == CommandResult { stdout: "saved 2 readings\n" }
    expect run_command("db add", input: "{roof_august}roof,2024-07-01T23:00:00Z,20\n")
      == failure(1, "nothing was saved: roof would have both 19 and 20 at 2024-07-01T23:00:00Z")

    listed = run_command("db/. blocks")
    expect listed.exit_code == 0
      and listed.stdout.lines() == [
        "sensor,month,file,low,high",
        `"Oslo, north",2024-07,00000001.block,31.5,31.5`,
        "roof,2024-01,00000003.block,-7.25,-7.25",
        "roof,2024-07,00000004.block,19,83.5",
      ]

    expect run_command("db search --sensor roof --min 30 --scan --stats")
      == CommandResult { stdout: "{header}{hot},38.5\n", stderr: "read 2 of 3 blocks\n" }
    expect run_command("db salvage db/00000001.block")
      == salvaged("\"Oslo, north\",2024-07-01T14:00:00Z,31.5\n")
    expect run_command("db give-up roof 2024-07")
      == failure(1, "nothing was given up: the block for roof 2024-07 is sound")
  })
}

test "a last line with no line ending is saved as it came" with scenarios {
  with_store(two_months, () => {
    cut = "roof,2024-07-03T14:00:00Z,3"
    expect run_command("db add", input: cut) == saved_one
    expect run_command("db search --min 3 --max 3") == CommandResult { stdout: "{header}{cut}\n" }
  })
}

test "refused input saves nothing, and says why" with scenarios {
  with_store(three_blocks, () => {
    good = "pier,2024-07-01T15:00:00Z,25\n"
    expect run_command("db add", input: "{good}pier,3\n")
      == failure(1, "nothing was saved: line 2: expected sensor,time,value")
    expect run_command("db add", input: "{good}pier,2024-07-01T14:00:00Z,23\n")
      == failure(1, "nothing was saved: pier would have both 24 and 23 at 2024-07-01T14:00:00Z")
    expect run_command("db correct", input: good)
      == failure(1, "nothing was saved: pier has no reading at 2024-07-01T15:00:00Z")
    expect run_command("db search").stdout == everything
  })
}

// Removing readings.

const logged = """
  roof,2024-01-05T03:00:00Z,-7.25
  roof,2024-01-05T04:00:00Z,999.9
  roof,2024-07-01T13:00:00Z,36
  roof,2024-07-01T14:00:00Z,999.9
  roof,2024-07-01T15:00:00Z,37
  pier,2024-07-01T14:00:00Z,21
  """

const never_real = """
  sensor,time,value
  roof,2024-07-01T06:00:00-08:00,999.9
  roof,2024-01-05T04:00:00Z,999.90
  roof,2024-07-01T14:00:00Z,999.9
  roof,2024-07-01T16:00:00Z,999.9
  """

test "removed readings are as if they had never been added" with scenarios {
  with_store(logged, () => {
    outdated = "roof,2024-01-05T04:00:00Z,999.9\nroof,2024-07-01T13:00:00Z,999.9\n"
    expect run_command("db remove", input: outdated)
      == failure(1, "nothing was saved: roof has 36 and not 999.9 at 2024-07-01T13:00:00Z")

    expect run_command("db remove", input: "{never_real}\n") == removed_two
    power_loss()
    write_file("bad.csv", "{never_real}\n")
    expect run_command("db remove bad.csv") == removed_none
    expect run_command("db spells --min 35 --max 60 --gap 2h")
      == spells_output(["roof,2024-07-01T13:00:00Z,2024-07-01T15:00:00Z,2,36,37"])
    expect run_command("db correct", input: roof_july)
      == failure(1, "nothing was saved: roof has no reading at 2024-07-01T14:00:00Z")

    cold = "roof,2024-01-05T04:00:00Z,-8\n"
    hot = "roof,2024-07-01T13:00:00Z,36\nroof,2024-07-01T15:00:00Z,37\n"
    expect run_command("db add", input: cold) == saved_one
    expect run_command("db search")
      == CommandResult { stdout: "{header}pier,2024-07-01T14:00:00Z,21\n{roof_january}{cold}{hot}" }
  })
}

test "a search can be piped into a removal, even of everything" with scenarios {
  with_store(two_months, () => {
    expect run_command("db remove", input: run_command("db search --min 999").stdout)
      == removed_none
    expect run_command("db remove", input: run_command("db search").stdout) == removed_two
    expect run_command("db search --stats")
      == CommandResult { stdout: header, stderr: "read 0 of 0 blocks\n" }
    expect run_command("db rebuild") == CommandResult { stdout: "rebuilt 0 summaries\n" }
  })
}

test "a month whose readings were all removed breaks no spell" with scenarios {
  with_store(hot_year, () => {
    expect run_command("db remove", input: "pier,2024-02-10T12:00:00Z,20") == removed_one
    expect run_command("db spells --sensor pier --min 35 --gap 90d")
      == spells_output(["pier,2023-12-31T23:00:00Z,2024-05-01T12:00:00Z,4,35,38"])
  })
}

test "a bad line or a damaged block stops all of a removal" with scenarios {
  with_store(two_months, () => {
    expect run_command("db remove", input: "{roof_january}roof,3\n")
      == failure(1, "nothing was saved: line 2: expected sensor,time,value")
    expect run_command("db remove x") == failure(2, `"x": no such file or folder`)
    write_file("db/00000002.block", "junk")
    expect run_command("db remove", input: "{roof_january}{roof_july}")
      == failure(3, "db/00000002.block (roof, 2024-07) is missing or damaged")
    expect run_command("db remove", input: roof_january) == removed_one
  })
}

// Searching.

test "a search prints the range, by sensor and time" with scenarios {
  with_store(three_blocks, () => {
    expect run_command("db search") == CommandResult { stdout: everything }
    expect run_command("db search --max -7.25").stdout == "{header}{roof_january}"
    expect run_command("db search --min 24 --max 24").stdout == "{header}{pier_july}"
    expect run_command("db search --min 100") == CommandResult { stdout: header }
  })
}

// In the order that a search prints them, each with its value's position in `odd_values`.
const odd_rows: List<(Text, Int)> = [
  ("Roof,2024-02-29T23:59:59.999999Z", 3),
  ("roof,0000-01-01T00:00:00Z", 0),
  ("roof,1850-07-31T23:59:59.999999Z", 4),
  ("roof,1850-08-01T00:00:00Z", 1),
  ("roof,1969-12-01T00:00:00Z", 3),
  ("roof,1969-12-31T23:59:59.999999Z", 1),
  ("roof,1970-01-01T00:00:00Z", 2),
  ("roof,9999-12-31T23:59:59.999999Z", 4),
  ("roof2,1969-12-31T23:59:59.999999Z", 2),
]

const odd_values: List<Text> = [
  "-9223372036854.775808", "-0.000001", "0", "38.5", "9223372036854.775807",
]

fn odd_lines(rows: [(Text, Int)]) -> List<Text> {
  rows.map(((place, level)) => "{place},{odd_values[level]}\n")
}

test "every kind of search prints just its readings, from any year" with scenarios {
  sensor: Text? = each(none, "roof", "Roof", "roo")
  with_machine(() => {
    expect run_command("db create").exit_code == 0
    input = odd_lines(odd_rows.reversed() + odd_rows).join("")
    expect run_command("db add", input: input).stdout == "saved 18 readings\n"

    // A position outside `odd_values` leaves that end of the range open.
    for low in -1..odd_values.size {
      for high in max(low, 0)..=odd_values.size {
        var command = "db search"
        if odd_values.get(low) is some(value) { command += " --min {value}" }
        if odd_values.get(high) is some(value) { command += " --max {value}" }
        if sensor is some(name) { command += " --sensor {name}" }
        wanted = odd_rows.filter(((place, level)) => {
          low <= level <= high and (sensor is none or place.cut(',').0 == sensor)
        })

        expected = CommandResult { stdout: header + odd_lines(wanted).join("") }
        expect run_command(command) == expected and run_command("{command} --scan") == expected
      }
    }
  })
}

test "a search says how many blocks it read" with scenarios {
  with_store(three_blocks, () => {
    expect run_command("db search --max 0 --stats")
      == CommandResult { stdout: "{header}{roof_january}", stderr: "read 1 of 3 blocks\n" }
    expect run_command("db search --max 0 --stats --scan")
      == CommandResult { stdout: "{header}{roof_january}", stderr: "read 3 of 3 blocks\n" }
    expect run_command("db search --sensor pier --stats")
      == CommandResult { stdout: "{header}{pier_july}", stderr: "read 1 of 3 blocks\n" }
  })
}

test "a search keeps to a period and a season, by the site's months" with scenarios {
  with_store(hot_year, () => {
    period = "--from 2023-12-31T16:00:00-08:00 --until 2024-07-01T03:00:00Z"
    outcome = run_command("db search --min 35 --months 12,6 --offset -08:00 {period} --stats")
    expect outcome.exit_code == 0 and outcome.stderr == "read 3 of 7 blocks\n"
    expect outcome.stdout.lines() == [
      "sensor,time,value",
      "pier,2024-01-01T00:00:00Z,37",
      "roof,2024-06-30T23:00:00Z,36",
      "roof,2024-07-01T00:00:00Z,38.5",
      "roof,2024-07-01T01:00:00Z,35",
    ]
  })
}

test "a block outside the period is passed over, even with --scan, no summary or damage"
    with scenarios {
  limits = each("--months 3", "--from 2024-03-01 --until 2024-05-01")
  with_store(hot_year, () => {
    write_file("db/00000003.block", "junk")
    remove_file("db/summaries")
    stdout = "{header}pier,2024-03-01T12:00:00Z,35\n"
    expect run_command("db search {limits} --scan --stats")
      == CommandResult { stdout, stderr: "read 1 of 7 blocks\n" }
    expect run_command("db search {limits}") == CommandResult {
      stdout,
      stderr: "readings: warning: scanned 1 block with no usable summary; run `rebuild`\n",
    }
  })
}

// Spells.

test "a spell runs on from hour to hour, over the end of a month or a year" with scenarios {
  with_store(hot_year, () => {
    expect run_command("db spells --min 35") == spells_output([
      "pier,2023-12-31T23:00:00Z,2024-01-01T00:00:00Z,2,36,37",
      "pier,2024-03-01T12:00:00Z,2024-03-01T12:00:00Z,1,35,35",
      "pier,2024-05-01T12:00:00Z,2024-05-01T12:00:00Z,1,38,38",
      "roof,2024-06-30T23:00:00Z,2024-07-01T01:00:00Z,3,35,38.5",
      "roof,2024-07-01T03:00:00Z,2024-07-01T03:00:00Z,1,35.5,35.5",
      "roof,2024-07-01T22:00:00Z,2024-07-01T22:00:00Z,1,37,37",
      "roof,2024-07-03T01:00:00Z,2024-07-03T01:00:00Z,1,36.5,36.5",
      "roof,2024-07-04T22:00:00Z,2024-07-04T22:00:00Z,1,39,39",
    ])

    expect run_command("db spells --min 40") == spells_output([])
  })
}

test "a block that isn't opened breaks a spell, and an unwritten month doesn't" with scenarios {
  with_store(hot_year, () => {
    expect run_command("db spells --min 35 --gap 90d --stats") == spells_output(
      [
        "pier,2023-12-31T23:00:00Z,2024-01-01T00:00:00Z,2,36,37",
        "pier,2024-03-01T12:00:00Z,2024-05-01T12:00:00Z,2,35,38",
        "roof,2024-06-30T23:00:00Z,2024-07-01T03:00:00Z,4,35,38.5",
        "roof,2024-07-01T22:00:00Z,2024-07-04T22:00:00Z,3,36.5,39",
      ],
      "read 6 of 7 blocks\n",
    )
  })
}

test "a damaged month fails spells if it's opened, and breaks them until it's given up"
    with scenarios {
  command = "db spells --sensor pier --gap 90d {each("--min 35", "--months 12,1,3,5 --scan")}"
  with_store(hot_year, () => {
    write_file("db/00000003.block", "junk")
    expect run_command("db spells")
      == failure(3, "db/00000003.block (pier, 2024-02) is missing or damaged")
    expect run_command(command) == spells_output([
      "pier,2023-12-31T23:00:00Z,2024-01-01T00:00:00Z,2,36,37",
      "pier,2024-03-01T12:00:00Z,2024-05-01T12:00:00Z,2,35,38",
    ])

    expect run_command("db give-up pier 2024-02").exit_code == 0
    expect run_command(command)
      == spells_output(["pier,2023-12-31T23:00:00Z,2024-05-01T12:00:00Z,4,35,38"])
  })
}

test "--days finds runs of days, and --at-least goes by their length once they're cut"
    with scenarios {
  with_store(hot_year, () => {
    expect run_command("db spells --min 35 --days --at-least 2 --from 2024-01-01")
      == spells_output([
        "roof,2024-06-30,2024-07-01,2,35,38.5",
        "roof,2024-07-03,2024-07-04,2,36.5,39",
      ])

    expect run_command("db spells --min 35 --days --at-least 3") == spells_output([])
    expect run_command("db spells --min 35 --at-least 3")
      == spells_output(["roof,2024-06-30T23:00:00Z,2024-07-01T01:00:00Z,3,35,38.5"])
    expect run_command("db spells --at-least {"9".repeat(40)}") == spells_output([])
  })
}

test "the offset decides where a spell's days begin" with scenarios {
  with_store(hot_year, () => {
    limits = "--months 12,6,7 --offset -08:00 --until 2024-07-03"
    expect run_command("db spells --min 35 --days {limits}") == spells_output([
      "pier,2023-12-31,2023-12-31,1,36,37",
      "roof,2024-06-30,2024-07-02,3,35,38.5",
    ])
  })
}

test "a spell's days go on past both ends of the calendar, and its sensor is quoted"
    with scenarios {
  with_store(hot_year, () => {
    for day in ["0000-01-01", "9999-12-31"] {
      input = "\"a,b\",{day}T00:00:00Z,50\n\"a,b\",{day}T23:00:00Z,51\n"
      expect run_command("db add", input: input).exit_code == 0
    }

    expect run_command("db spells --min 50 --days --offset -08:00") == spells_output([
      `"a,b",-0001-12-31,0000-01-01,2,50,51`,
      `"a,b",9999-12-30,9999-12-31,2,50,51`,
    ])
    expect run_command("db spells --min 50 --days --offset +08:00") == spells_output([
      `"a,b",0000-01-01,0000-01-02,2,50,51`,
      `"a,b",9999-12-31,10000-01-01,2,50,51`,
    ])
  })
}

// Damage, and rebuilding the summaries.

test "a damaged block or catalog fails a search, and prints no readings" with scenarios {
  with_store(three_blocks, () => {
    if each(true, false) {
      remove_file("db/00000001.block")
    } else {
      write_file("db/00000001.block", "junk")
    }

    expect run_command("db search")
      == failure(3, "db/00000001.block (roof, 2024-07) is missing or damaged")
    write_file("db/catalog", "junk")
    expect run_command("db search") == failure(3, "db/catalog is damaged")
    expect run_command("db create") == failure(3, "db/catalog is damaged")
  })
}

test "a search or a write gives the error of a block that can't be opened" with scenarios {
  with_store(two_months, () => {
    error = shut_july()
    for command in ["search", "spells", "add", "correct", "remove"] {
      expect run_command("db {command}", input: roof_july) == failure(3, error)
    }
  })
}

test "blocks whose summaries are lost are scanned until a rebuild" with scenarios {
  with_store(three_blocks, () => {
    if each(true, false) { remove_file("db/summaries") } else { write_file("db/summaries", "junk") }
    expect run_command("db blocks").stdout.ends_with("roof,2024-07,00000001.block,,\n")
    expect run_command("db search --max 0") == CommandResult {
      stdout: "{header}{roof_january}",
      stderr: "readings: warning: scanned 3 blocks with no usable summary; run `rebuild`\n",
    }

    expect run_command("db rebuild") == CommandResult { stdout: "rebuilt 3 summaries\n" }
    expect run_command("db search --max 0 --stats").stderr == "read 1 of 3 blocks\n"
    expect run_command("db blocks").stdout.lines() == [
      "sensor,month,file,low,high",
      "pier,2024-07,00000003.block,24,24",
      "roof,2024-01,00000002.block,-7.25,-7.25",
      "roof,2024-07,00000001.block,19,38.5",
    ]
  })
}

test "a rebuild names a damaged block, and rebuilds the rest" with scenarios {
  with_store(three_blocks, () => {
    write_file("db/00000001.block", "junk")
    damage = "readings: db/00000001.block (roof, 2024-07) is missing or damaged\n"
    expect run_command("db rebuild") == CommandResult {
      exit_code: 3,
      stdout: "rebuilt 2 summaries\n",
      stderr: "{damage}readings: 1 block couldn't be checked\n",
    }
  })
}

test "a rebuild gives the error for a block that can't be read, and rebuilds the rest"
    with scenarios {
  with_store(three_blocks, () => {
    remove_file("db/00000001.block")
    write_file("db/00000001.block/inside", "")
    error = "readings: \"db/00000001.block\": it's a folder\n"
    expect run_command("db rebuild") == CommandResult {
      exit_code: 3,
      stdout: "rebuilt 2 summaries\n",
      stderr: "{error}readings: 1 block couldn't be checked\n",
    }
  })
}

test "a rebuild names a block that can't be opened, and rebuilds the rest" with scenarios {
  with_store(two_months, () => {
    remove_file("db/summaries")
    error = shut_july()
    expect run_command("db rebuild") == CommandResult {
      exit_code: 3,
      stdout: "rebuilt 1 summary\n",
      stderr: "readings: {error}\nreadings: 1 block couldn't be checked\n",
    }

    expect run_command("db blocks").stdout.lines()[1..]
      == ["roof,2024-01,00000001.block,-7.25,-7.25", "roof,2024-07,00000002.block,,"]
  })
}

test "a rebuild names the blocks that don't open first, and a missing one as it does a damaged one"
    with scenarios {
  with_store(two_months, () => {
    remove_file("db/00000001.block")
    error = shut_july()
    missing = "db/00000001.block (roof, 2024-01) is missing or damaged"
    expect run_command("db rebuild") == CommandResult {
      exit_code: 3,
      stdout: "rebuilt 0 summaries\n",
      stderr: "readings: {error}\nreadings: {missing}\nreadings: 2 blocks couldn't be checked\n",
    }
  })
}

// Giving up a block.

const give_up_july = "db give-up roof 2024-07"
const gave_up_july = CommandResult { stdout: "gave up roof 2024-07\n" }

test "a damaged block can be given up, and its month added again" with scenarios {
  with_store(two_months, () => {
    write_file("db/00000002.block", "junk")
    expect run_command("db search --min 35")
      == failure(3, "db/00000002.block (roof, 2024-07) is missing or damaged")
    expect run_command("db search --max 0") == CommandResult { stdout: "{header}{roof_january}" }

    expect run_command(give_up_july) == gave_up_july
    power_loss()
    expect contents("db/set-aside/00000002.block") == "junk".bytes
    expect run_command("db search --scan") == CommandResult { stdout: "{header}{roof_january}" }

    again = "roof,2024-07-01T14:00:00Z,37\n"
    expect run_command("db add", input: again) == saved_one
    expect run_command("db blocks").stdout.ends_with("roof,2024-07,00000003.block,37,37\n")
    expect run_command("db search --min 35") == CommandResult { stdout: "{header}{again}" }
  })
}

test "a block that's sound or absent isn't given up" with scenarios {
  with_store(two_months, () => {
    if each(true, false) { remove_file("db/summaries") }
    expect run_command(give_up_july)
      == failure(1, "nothing was given up: the block for roof 2024-07 is sound")
    for block in ["roof 2024-08", "Roof 2024-07", "roof 0000-01"] {
      expect run_command("db give-up {block}")
        == failure(1, "nothing was given up: the store has no block for {block}")
    }

    for month in ["2024-13", "2024-00", "2024-7", "2024-07-01", "+024-07", "2024/07", ""] {
      expect run_command("db give-up roof {month}").exit_code == 2
    }

    expect run_command("db search").stdout == "{header}{roof_january}{roof_july}"
  })
}

test "a block that can't be opened is only given up once its file is moved out" with scenarios {
  with_store(two_months, () => {
    error = shut_july()
    advice = "to give it up anyway, move the file out of the store and run `give-up` again"
    expect run_command(give_up_july) == failure(3, "nothing was given up: {error}; {advice}")
    expect run_command("db blocks").stdout.ends_with("roof,2024-07,00000002.block,38.5,38.5\n")

    io.rename("db/00000002.block", "july.block")
    expect run_command(give_up_july) == gave_up_july
  })
}

test "missing blocks are given up one at a time" with scenarios {
  with_store(two_months, () => {
    remove_file("db/00000001.block")
    remove_file("db/00000002.block")
    expect run_command(give_up_july) == gave_up_july
    expect run_command(give_up_july).exit_code == 1
    expect run_command("db search")
      == failure(3, "db/00000001.block (roof, 2024-01) is missing or damaged")
    expect run_command("db give-up roof 2024-01").exit_code == 0
    expect run_command("db search") == CommandResult { stdout: header }
  })
}

test "a store is created again, added to again, rebuilt past damage and mended" with scenarios {
  with_store(two_months, () => {
    expect run_command("db create") == CommandResult {}
    expect run_command("db add", input: "{roof_january}{roof_july}{roof_august}")
      == CommandResult { stdout: "saved 3 readings\n" }

    for file in ["db/summaries", "db/00000002.block"] { write_file(file, "junk\n") }
    rebuilt = run_command("db rebuild")
    expect rebuilt.exit_code == 3 and rebuilt.stdout == "rebuilt 2 summaries\n"
    expect rebuilt.stderr.contains("00000002.block")
    expect run_command(give_up_july) == gave_up_july
    expect run_command("db blocks").stdout.lines()[1..]
      == ["roof,2024-01,00000001.block,-7.25,-7.25", "roof,2024-08,00000003.block,40,40"]

    write_file("db/catalog", "junk\n")
    expect run_command("db create") == failure(3, "db/catalog is damaged")
  })
}

// Setting files aside, and salvaging them.

// Adds August and puts the older catalog back. Returns the bytes of August's file, which is
// block 3.
fn strand_august() -> List<u8> {
  backup = contents("db/catalog")
  expect run_command("db add", input: roof_august) == saved_one
  write_file("db/catalog", backup)
  contents("db/00000003.block")
}

const moved_one = "readings: warning: moved 1 file that the catalog doesn't name to db/set-aside\n"

test "a rebuild sets aside a block that's newer than the catalog" with scenarios {
  with_store(two_months, () => {
    file = strand_august()
    rebuilt = CommandResult { stdout: "rebuilt 2 summaries\n" }
    expect run_command("db rebuild") == CommandResult { ..rebuilt, stderr: moved_one }
    expect run_command("db rebuild") == rebuilt
    expect contents("db/set-aside/00000003.block") == file
  })
}

test "a removal sets aside a block that's newer than the catalog" with scenarios {
  with_store(two_months, () => {
    file = strand_august()
    expect run_command("db remove", input: roof_august)
      == CommandResult { ..removed_none, stderr: moved_one }
    expect contents("db/set-aside/00000003.block") == file
  })
}

test "writes set aside two files of the same name, and keep both" with scenarios {
  with_store(two_months, () => {
    backup = contents("db/catalog")
    first = strand_august()
    warned = CommandResult { ..saved_one, stderr: moved_one }
    expect run_command("db add", input: roof_september) == warned
    second = contents("db/00000003.block")
    write_file("db/catalog", backup)
    expect run_command("db add", input: roof_october) == warned

    expect contents("db/set-aside/00000003.block") == first
    expect contents("db/set-aside/00000003-2.block") == second
    expect run_command("db salvage db/set-aside/00000003.block") == salvaged(roof_august)
    expect run_command("db salvage db/set-aside/00000003-2.block") == salvaged(roof_september)
    expect run_command("db search")
      == CommandResult { stdout: "{header}{roof_january}{roof_july}{roof_october}" }
  })
}

test "with a file in the way of set-aside, a write saves nothing and a rebuild warns"
    with scenarios {
  with_store(two_months, () => {
    file = strand_august()
    write_file("db/set-aside", "")
    error = `"db/set-aside": it isn't a folder`
    expect run_command("db add", input: roof_september) == failure(3, error)
    expect run_command("db rebuild") == CommandResult {
      stdout: "rebuilt 2 summaries\n",
      stderr: "readings: warning: a file wasn't moved to set-aside: {error}\n",
    }

    expect contents("db/00000003.block") == file
    expect run_command("db search").stdout == "{header}{roof_january}{roof_july}"
  })
}

test "going back to the newer catalog keeps what was saved under the older one" with scenarios {
  with_store(two_months, () => {
    older = contents("db/catalog")
    expect run_command("db add", input: roof_august) == saved_one
    expect run_command("db correct", input: "roof,2024-08-01T14:00:00Z,41") == saved_one
    newer = contents("db/catalog")

    // September becomes block 3, which to the newer catalog is August's replaced version.
    write_file("db/catalog", older)
    expect run_command("db add", input: roof_september).exit_code == 0
    write_file("db/catalog", newer)
    expect run_command("db rebuild").stderr.starts_with(moved_one)
    expect run_command("db salvage db/set-aside/00000003.block") == salvaged(roof_september)
  })
}

test "a block that was set aside can be salvaged and added again" with scenarios {
  with_store(two_months, () => {
    file = strand_august()
    expect run_command("db rebuild").exit_code == 0
    listed = run_command("db salvage db/set-aside/00000003.block")
    expect listed == salvaged(roof_august)
    expect run_command("db add", input: listed.stdout) == saved_one
    expect run_command("db search --min 35")
      == CommandResult { stdout: "{header}{roof_july}{roof_august}" }
    expect run_command("db rebuild") == CommandResult { stdout: "rebuilt 3 summaries\n" }
    expect contents("db/set-aside/00000003.block") == file
  })
}

test "salvage prints nothing of a file that isn't a whole block" with scenarios {
  with_store(two_months, () => {
    file = contents("db/00000002.block")
    for damaged in List.filled_by(file.size, at => copy file[..at]) + [concat([file, "?"])] {
      write_file("copy", damaged)
      expect run_command("db salvage copy") == failure(3, "copy isn't a whole block")
    }

    expect run_command("db salvage x") == failure(3, `"x": no such file or folder`)
  })
}

test "salvage needs no catalog, and no store" with scenarios {
  with_store(two_months, () => {
    write_file("db/catalog", "junk")
    expect run_command("db salvage db/00000002.block") == salvaged(roof_july)
    expect run_command("bd salvage db/00000002.block") == salvaged(roof_july)
  })
}

// Kills, power cuts and failing disks.

// `more.csv` grows one block and starts another, and `fixes.csv` moves a value outside the bounds
// of each of two blocks. `bad.csv` shrinks one of those and empties the other.
table Job | arguments: Str {
  add     | "db add more.csv"
  correct | "db correct fixes.csv"
  remove  | "db remove bad.csv"
  rebuild | "db rebuild"
  search  | "db search --min 39"
}

fn with_jobs(scene: fn()) {
  with_store(three_blocks, () => {
    write_file("more.csv", "roof,2024-07-02T14:00:00Z,40\nroof,2024-08-01T14:00:00Z,39\n")
    write_file("fixes.csv", "roof,2024-07-01T23:00:00Z,42\npier,2024-07-01T14:00:00Z,44\n")
    write_file("bad.csv", "roof,2024-07-01T23:00:00Z,19\n{pier_july}")
    scene()
  })
}

const searches: List<Text> = ["db search", "db search --min 39"]

test "a write that was acknowledged survives a power cut" with scenarios {
  with_store(three_blocks, () => {
    power_loss()
    expect run_command("db search").stdout == everything
  })
}

test "whatever fails, a write is there whole or not at all" with scenarios {
  job = each(Job.add, Job.correct, Job.remove)

  // SPEC.md lets a crash leave summaries missing. The searches show that they never mislead.
  ignored_files: List<Text> = ["db/summaries"]
  with_jobs(
    () => check_all_or_nothing(job.arguments, reads: searches, ignored_files: ignored_files)
  )
}

test "whatever fails, a rebuild changes no search's answer" with scenarios {
  with_jobs(() => {
    expect run_command(Job.correct.arguments).exit_code == 0
    check_all_or_nothing(Job.rebuild.arguments, reads: searches)
  })
}

// A read error narrows all but one block, so the bounds after each disk error are tested in
// store/rebuild.tests.
test "a rebuild that's interrupted leaves the old bounds or the exact ones" with scenarios {
  with_jobs(() => {
    expect run_command(Job.correct.arguments).exit_code == 0
    check_all_or_nothing(Job.rebuild.arguments, reads: searches + ["db blocks"], except: [:error])
  })
}

test "whatever fails, creating a store can be finished" with scenarios {
  with_machine(() => check_all_or_nothing("db create", reads: searches))
}

// Two commands at once.

test "two commands at once act as if one ran after the other" with scenarios {
  set_time_limit(120s)
  first = each(Job.all)
  second = each(Job.all)
  with_jobs(() => check_concurrent(first.arguments, second.arguments, reads: searches))
}

test "spells and a write at once act as if one ran after the other" with scenarios {
  set_time_limit(120s)
  with_jobs(() => check_concurrent("db spells --min 39", Job.correct.arguments, reads: searches))
}

test "a give-up and another command at once act as if one ran after the other" with scenarios {
  set_time_limit(120s)
  other = each(give_up_july, "db add more.csv", "db rebuild", "db search")
  with_store(two_months, () => {
    write_file("db/00000002.block", "junk")
    write_file("more.csv", roof_august)
    check_concurrent(give_up_july, other, reads: searches)
  })
}

// Restoring a store's folder.

type Tree = Map<Text, List<u8>?>  // a folder below it has no contents

fn tree(place: Path) -> Tree {
  top = io.Folder.open_to_read(place)
  var files = Tree()
  for entry in top.walk(enter: _ => true) {
    files[entry.name] = if entry.stat.kind is :file { top.read(entry.name) } else { none }
  }

  files
}

// The copy isn't synced, as after `cp -r`.
fn copy_tree(from: Path, to: Path) {
  io.make_folders(to, durable: false)
  top = io.Folder.open_to_edit(to)
  for name, file in tree(from) {
    match file {
      some(bytes) => top.save(name, bytes, durable: false)
      none => top.make_folders(name, durable: false)
    }
  }
}

fn swap_folders() {
  io.rename("db", "db.old")
  io.rename("restored", "db")
}

data Outcome { exit_code: Int, stdout: Text, moved: Tree, restored: Tree }

test "wherever a restore comes, a command does all of its work in one folder" with scenarios {
  set_time_limit(120s)
  (command, input) = each(
    ("add", "roof,2024-01-06T03:00:00Z,-8\n{roof_september}"),
    ("correct", "roof,2024-01-05T03:00:00Z,-8\n"),
    ("remove", roof_january),
    ("rebuild", ""),
    ("give-up roof 2024-07", ""),
    ("search --max 0", ""),
  )

  with_store(two_months, () => {
    // The backup's January has since been replaced. Each folder has a damaged July and a stray.
    copy_tree("db", "backup")
    expect run_command("db correct", input: "roof,2024-01-05T03:00:00Z,-7.5") == saved_one
    expect run_command("db correct", input: roof_january) == saved_one
    for place in ["db", "backup"] {
      for name in ["00000002.block", "00000009.block"] { write_file("{place}/{name}", place) }
    }

    (store, backup) = (tree("db"), tree("backup"))
    io.rename("db", "store")

    var outcomes = List<Outcome>()
    for operation in 1..1000 {
      for place in ["db", "db.old"] { io.remove_tree("./{place}") }
      copy_tree("store", "db")
      copy_tree("backup", "restored")
      (ran, restore) = sim.pause_at_file_operation(
        operation,
        1m,
        () => run_command("db {command}", input: input),
        _ => swap_folders(),
      )

      if restore is none { swap_folders() }
      (moved, restored) = (tree("db.old"), tree("db"))
      outcomes.push(Outcome { exit_code: ran.exit_code, stdout: ran.stdout, moved, restored })
      if restore is none { break }
    }

    // The first restore came before the command began, and the last after it had ended.
    (first, last) = (outcomes[0], outcomes[outcomes.size - 1])
    expect 5 < outcomes.size < 999 and first.moved == store and last.restored == backup
    expect first.exit_code == last.exit_code and first.stdout != "" and first.stdout == last.stdout
    for outcome in outcomes { expect outcome == first or outcome == last }
  })
}

test "a reading that a fresh copy already had survives a power cut once it's saved" with scenarios {
  with_machine(() => {
    expect run_command("backup create") == CommandResult {}
    expect run_command("backup add", input: roof_july) == saved_one
    copy_tree("backup", "db")
    expect run_command("db add", input: "{roof_july}{roof_august}").stdout == "saved 2 readings\n"
    power_loss()
    expect run_command("db search") == CommandResult { stdout: "{header}{roof_july}{roof_august}" }
  })
}

// Drawn searches and spells, against a plain table.

// Generated readings and limits cluster where days and months begin, around the turn of 1970.
const midnights: [Str; 6] = [
  "1969-11-30", "1969-12-01", "1970-01-01", "1970-01-02", "1970-02-01", "1970-04-01",
]

const nudges: [Duration; 5] = [-330m, -1us, 0s, 1h, 8h]

const site_offsets: [(Str, time.Offset); 4] = [
  ("Z", 0),
  ("-08:00", -480),
  ("+05:30", 330),
  ("+23:59", 1439),
]

const gaps: [(Str, Duration); 4] = [("1s", 1s), ("60m", 1h), ("24h", 24h), ("200d", 4800h)]

// a moment at or near a midnight: one of `midnights` and a nudge
type Edge = Int where 0 <= it < 30
type Choice = Int where 0 <= it <= 3
type Table = [[Choice?; 30]; 2]  // the value at each edge, for the sensors s0 and s1
type Wear = exact | wide | missing | flipped(at: u8)
data Stored { sensor: Int, time: Moment, value: Int }

// The options of a search, and of the spells among its matches.
data Inquiry {
  min: Choice = 0,
  spread: Choice? = none,
  sensor: Choice? = none,
  from: Edge? = none,
  until: Edge? = none,
  months_left_out: [Bool; 12]? = none,
  offset: Choice = 0,
  scan: Bool = false,
  gap: Choice? = none,  // or else --days
  extra_length: Choice? = none,
}

type Inquiries = List<Inquiry> where 1 <= it.size <= 4

// Few drawn inquiries have a gap that spans a whole block which isn't opened.
const long_gaps: List<Inquiry> = [
  Inquiry { min: 3, gap: 3 },
  Inquiry { gap: 3, months_left_out: only_december() },
]

fn only_december() -> [Bool; 12] {
  var months = [false; 12]
  months[11] = true
  months
}

fn edge_time(edge: Int) -> Moment {
  (time.parse("{midnights[edge / 5]}T00:00:00Z") else panic("that's a time")) + nudges[edge % 5]
}

fn stored_in(values: Table) -> List<Stored> {
  var stored = List<Stored>()
  for sensor, edges in values {
    for edge, cell in edges {
      if cell is some(value) { stored.push(Stored { sensor, time: edge_time(edge), value }) }
    }
  }

  stored
}

fn stored_lines(readings: [Stored]) -> Text {
  readings.map(row => "s{row.sensor},{time.Timestamp.of(row.time)},{row.value}\n").join("")
}

fn Inquiry.date(self, moment: Moment) -> time.Date {
  local = time.Timestamp.of(moment).format_with_offset(site_offsets[@offset].1)
  time.Date.parse(local[..10]) else panic("that's a date")
}

// July has no readings, and keeps the list from being empty.
fn Inquiry.months(self) -> List<Int>? {
  left_out = try @months_left_out
  List.filled_by(12, at => at + 1).filter(month => month == 7 or not left_out[month - 1])
}

fn Inquiry.search_options(self) -> Text {
  var options = "--stats --min {@min} --offset {site_offsets[@offset].0}"
  if @spread is some(spread) { options += " --max {@min + spread}" }
  if @sensor is some(number) { options += " --sensor s{number}" }
  if @from is some(edge) { options += " --from {edge_time(edge)}" }
  if @until is some(edge) { options += " --until {edge_time(edge)}" }
  if @months() is some(months) { options += " --months {months.map(n => "{n}").join(",")}" }
  if @scan { options += " --scan" }
  options
}

fn Inquiry.rule_option(self) -> Text { @gap.map(gap => "--gap {gaps[gap].0}") else "--days" }

fn Inquiry.matches(self, row: Stored) -> Bool {
  @min <= row.value <= @min + (@spread else 3)
    and (@sensor else row.sensor) == row.sensor
    and not (@from is some(first) and row.time < edge_time(first))
    and not (@until is some(end) and row.time >= edge_time(end))
    and not (@months() is some(months) and not months.has(@date(row.time).month))
}

// The matches are cut wherever something breaks a run.
fn Inquiry.runs(self, stored: [Stored]) -> List<List<Stored>> {
  var runs = List<List<Stored>>()
  for sensor in 0..2 {
    own = stored.filter(row => row.sensor == sensor)
    matches = own.filter(row => @matches(row))
    for at, row in matches {
      if at == 0 or @is_broken(own, matches[at - 1].time, row.time) { runs.push([]) }
      runs[runs.size - 1].push(row)
    }
  }

  runs
}

fn Inquiry.is_broken(self, own: [Stored], earlier: Moment, later: Moment) -> Bool {
  gap = @gap else return @date(earlier).through(@date(later)).size > 2
  later > earlier + gaps[gap].1 or own.any(row => earlier < row.time < later)
}

fn Inquiry.spell_line(self, run: [Stored]) -> Text? {
  (start, end) = (run[0].time, run[run.size - 1].time)
  (ends, length) = match @gap {
    some(_) => ("{time.Timestamp.of(start)},{time.Timestamp.of(end)}", run.size)
    none => ("{@date(start)},{@date(end)}", Set.of(run.map(row => @date(row.time))).size)
  }

  if length <= (@extra_length else 0) { return none }
  values = run.map(row => row.value).sorted()
  "s{run[0].sensor},{ends},{length},{values[0]},{values[values.size - 1]}\n"
}

fn fill_worn_store(stored: [Stored], wear: Wear) {
  first =
    stored.map(row => if wear is :wide { Stored { ..row, value: 3 - row.value } } else { row })
  expect run_command("db create").exit_code == 0
  expect run_command("db add", input: stored_lines(first)).exit_code == 0
  match wear {
    :exact => {}
    :wide => expect run_command("db correct", input: stored_lines(stored)).exit_code == 0
    :missing => remove_file("db/summaries")
    :flipped(at) => {
      var file = contents("db/summaries")
      if at < file.size { file[at] ^= 1 }
      write_file("db/summaries", file)
    }
  }
}

test "searches and spells give what a plain table would, whatever the summaries are like" (
  values: Table,
  wear: Wear,
  inquiries: Inquiries,
) with scenarios {
  stored = stored_in(values)
  with_machine(() => {
    fill_worn_store(stored, wear)
    for inquiry in inquiries + long_gaps {
      rule = inquiry.rule_option()
      at_least = inquiry.extra_length.map(extra => " --at-least {extra + 1}") else ""
      searched = run_command("db search {inquiry.search_options()}")
      grouped = run_command("db spells {inquiry.search_options()} {rule}{at_least}")
      if (inquiry.from else -1) >= (inquiry.until else 30) {
        expect searched.exit_code == 2 and grouped.exit_code == 2
        continue
      }

      // Both give the same warning, and read as many blocks.
      stderr = searched.stderr
      matches = stored_lines(stored.filter(row => inquiry.matches(row)))
      lines = inquiry.runs(stored).filter_map(run => inquiry.spell_line(run)).join("")
      expect searched == CommandResult { stdout: header + matches, stderr }
      expect grouped == CommandResult { stdout: spells_output([]).stdout + lines, stderr }
    }
  })
}

test "a store that had readings removed answers like one that never had them" (
  values: Table,
  first_unreal: Choice,
  wear: Wear,
  inquiries: Inquiries,
) with scenarios {
  stored = stored_in(values)
  real = stored.filter(row => row.value < first_unreal)
  with_machine(() => {
    fill_worn_store(stored, wear)
    unreal = run_command("db search --min {first_unreal}").stdout
    count = (stored.size - real.size).with_noun("reading", "readings")
    expect run_command("db remove", input: unreal + unreal)
      == CommandResult { stdout: "removed {count}\n" }
    expect run_command("clean create").exit_code == 0
    expect run_command("clean add", input: stored_lines(real)).exit_code == 0

    var commands: List<Text> = ["search"]
    for inquiry in inquiries + long_gaps {
      commands.push("search {inquiry.search_options()}")
      commands.push("spells {inquiry.search_options()} {inquiry.rule_option()}")
    }

    for command in commands {
      expect run_command("db {command}").stdout == run_command("clean {command}").stdout
    }

    // After a rebuild, it also reads as few blocks.
    expect run_command("db rebuild").exit_code == 0
    for command in commands {
      expect run_command("db {command}") == run_command("clean {command}")
    }
  })
}
