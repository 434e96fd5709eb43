// These tests run the real main on a simulated machine.
import server/scenarios { CommandResult, read_file, run_command, start_command }
import ./helpers { site_file }

const example: [u8] = embed "../examples/alder-street.json"

fn with_tool(scene: fn()) {
  good = site_file([`"name": "Paint", "days": 2`], ["W#", "D#"])
  bad = site_file([])
  scenarios.run(main, autostart: false, files: [("site.json", good), ("bad.json", bad)], scene)
}

fn refusal(exit_code: u8, message: Str) -> CommandResult {
  CommandResult { exit_code, stderr: "scaffold: {message}\n" }
}

test "it prints the notice, or says what's wrong" with scenarios {
  with_tool(() => {
    expect run_command("site.json").stdout.contains("Scaffolding stands for 4 days")
    expect run_command("bad.json") == refusal(1, "there are no jobs")
    expect run_command("x") == refusal(2, `"x": no such file or folder`)
    expect run_command("--help").stdout.contains("usage")
  })
}

test "the diary follows the notice, if it's asked for" with scenarios {
  with_tool(() => {
    notice = run_command("site.json").stdout
    expect not notice.contains("raise")
    expect run_command("site.json --diary").stdout.starts_with("{notice}\nBays are given as")
  })
}

test "the time-lapse is saved where it's wanted, but never over the site file" with scenarios {
  with_tool(() => {
    expect run_command("bad.json").exit_code == 1 and read_file("time-lapse.svg") is none
    expect run_command("site.json -o film.svg").exit_code == 0
      and read_file("time-lapse.svg") is none
    expect read_file("film.svg") is some(film) and film.contains("Thursday 4 March 2027")
    expect run_command("site.json").exit_code == 0
    expect read_file("time-lapse.svg") == read_file("film.svg")
    expect run_command("site.json -o ./site.json")
      == refusal(2, "the time-lapse would overwrite the site file")
    expect run_command("site.json -o no/film.svg")
      == refusal(3, `"no/film.svg": no such file or folder`)
  })
}

test "each day gets a still, in a folder that holds no others" with scenarios {
  with_tool(() => {
    expect run_command("site.json --stills days").exit_code == 0
    for (day, bays, yard) in [(1, 4, 76), (2, 4, 76), (3, 4, 76), (4, 0, 100)] {
      still = read_file("days/2027-03-0{day}.svg") else panic("a still is missing")
      expect still.count("#bay'") == bays and not still.contains("<animate")
      expect still.contains(">{yard} in the yard<") and still.contains(">{100 - yard} standing<")
    }

    expect read_file("days/2027-03-05.svg") is none
    expect run_command("site.json -o new.svg --stills days")
      == refusal(2, "the folder for stills isn't empty")
    expect read_file("new.svg") is none
  })
}

// Changes one byte of a valid input, or truncates the input there.
test "damaged input is refused or planned, with no panic" (position: u16, new_byte: u8?) {
  var input = copy example
  index = Int(position) % input.size
  if new_byte is some(byte) { input[index] = byte } else { input.truncate(index) }
  _ = Plan.new(site.parse(input)) catch _ { return }
}

test "a reader that goes away ends the tool with 141" with scenarios {
  with_tool(() => {
    process = start_command("site.json")
    process.close_output()
    expect process.wait_for_exit(1m) == 141
  })
}
