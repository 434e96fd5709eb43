// These tests run the real main on a simulated machine.
import file_details
import server/scenarios { CommandResult, read_file, run_command, start_command }
import ./helpers { every_day, plan_of, site_file }

const example: [u8] = embed "../examples/alder-street.json"
const terrace: Str = embed "../examples/long-terrace.json"

fn with_tool(scene: fn()) {
  good = site_file([`"name": "Paint", "days": 2`], ["W#", "D#"])
  bad = site_file([])
  scenarios.run(main, autostart: false, files: [("site.json", good), ("bad.json", bad)], scene)
}

fn refusal(exit_code: u8, message: Str) -> CommandResult {
  CommandResult { exit_code, stderr: "scaffold: {message}\n" }
}

test "it prints the notice, or says what's wrong" with scenarios {
  with_tool(() => {
    expect run_command("site.json").stdout.contains("Scaffolding stands for 4 days")
    expect run_command("bad.json") == refusal(1, "there are no jobs")
    expect run_command("x") == refusal(2, `"x": no such file or folder`)
    expect run_command("--help").stdout.contains("usage")
  })
}

test "a mistyped year is refused, and nothing is saved" with scenarios {
  prime = `"name": "Prime", "days": 2, "columns": [1, 1]`
  sign = `"name": "Sign", "days": 1, "columns": [3, 3], "not_before": "2207-04-12"`
  too_long = "the works would last more than 3,650 days: 'Sign' can't begin before 2207-04-12"
  with_tool(() => {
    scenarios.write_file("typo.json", site_file([prime, sign], ["D#S"], 14, 1))
    scenarios.write_file("time-lapse.svg", "last week's film")
    expect run_command("typo.json --diary --stills days") == refusal(1, too_long)
    expect read_file("time-lapse.svg") == "last week's film"
    expect run_command("typo.json -o film.svg") == refusal(1, too_long)
    expect read_file("film.svg") is none
    expect run_command("site.json -o days/film.svg")
      == refusal(3, `"days/film.svg": no such file or folder`)

    // The file's other faults come first.
    scenarios.write_file("typo.json", site_file([sign, prime, prime], ["D#S"], 14, 1))
    expect run_command("typo.json") == refusal(1, "two jobs are named 'Prime'")
  })
}

test "the longest works get their notice" {
  source = site_file([`"name": "Carve", "days": 3648`], ["#"], 7, 1, every_day)
  expect report.notice(plan_of(source)) == """
    1 Test Lane
    Scaffolding stands for 3,650 days: Mon 1 Mar 2027 to Wed 25 Feb 2037.
    It's largest on Mon 1 Mar 2027, with 1 bay and 7 of the 7 poles.

    Job          Work  When
    Carve  3,648 days  Tue 2 Mar 2027 to Tue 24 Feb 2037

    Column     Wrapped  When
         1  3,650 days  Mon 1 Mar 2027 to Wed 25 Feb 2037

    """
}

test "the diary follows the notice, if it's asked for" with scenarios {
  with_tool(() => {
    notice = run_command("site.json").stdout
    expect not notice.contains("raise")
    expect run_command("site.json --diary").stdout.starts_with("{notice}\nBays are given as")
  })
}

test "the time-lapse is saved where it's wanted, but never over the site file" with scenarios {
  with_tool(() => {
    expect run_command("bad.json").exit_code == 1 and read_file("time-lapse.svg") is none
    expect run_command("site.json -o film.svg").exit_code == 0
      and read_file("time-lapse.svg") is none
    expect read_file("film.svg") is some(film) and film.contains("Thursday 4 March 2027")
    expect run_command("site.json").exit_code == 0
    expect read_file("time-lapse.svg") == read_file("film.svg")
    expect run_command("site.json -o ./site.json")
      == refusal(2, "the time-lapse would overwrite the site file")
    expect run_command("site.json -o no/film.svg")
      == refusal(3, `"no/film.svg": no such file or folder`)
  })
}

test "the site file is safe from a path through the new folder for stills" with scenarios {
  with_tool(() => {
    site_before = read_file("site.json")
    outcome = run_command("site.json --stills days -o days/../site.json")
    expect read_file("site.json") == site_before
    expect outcome == refusal(2, "the time-lapse would overwrite the site file")
  })
}

test "each day gets a still, in a folder that holds no others" with scenarios {
  with_tool(() => {
    expect run_command("site.json --stills days").exit_code == 0
    for (day, bays, yard) in [(1, 4, 76), (2, 4, 76), (3, 4, 76), (4, 0, 100)] {
      still = read_file("days/2027-03-0{day}.svg") else panic("a still is missing")
      expect still.count("#bay'") == bays and not still.contains("<animate")
      expect still.contains(">{yard} in the yard<") and still.contains(">{100 - yard} standing<")
    }

    expect read_file("days/2027-03-05.svg") is none
    expect run_command("site.json -o new.svg --stills days")
      == refusal(2, "the folder for stills isn't empty")
    expect read_file("new.svg") is none
  })
}

test "the time-lapse may go among the stills, but not under the name of one" with scenarios {
  with_tool(() => {
    expect run_command("site.json --stills all -o all/film.svg").exit_code == 0
    expect run_command("site.json --stills days -o days/2027-03-02.svg")
      == refusal(2, "a still would overwrite the time-lapse")
  })
}

test "however the paths are spelled, no file is saved over another of the run's" with scenarios {
  folder = each("", "days/", "./days/../days/", "days/../", "link/")
  name = each("film.svg", "site.json", "2027-03-01.svg", "2027-03-04.svg", "2027-03-05.svg")
  is_linked = each(false, true)
  with_tool(() => {
    site_before = read_file("site.json")
    film = "{folder}{name}"
    scenarios.main_host().run_function(() => {
      file_details.make_symlink("days", "link") catch _ { panic("the name is free") }
      file_details.make_symlink(system.any_path(film), "latest.svg") catch _ {
        panic("the name is free")
      }
    })

    outcome =
      run_command("site.json --stills days -o {if is_linked { "latest.svg" } else { film }}")
    expect read_file("site.json") == site_before

    stills = List.filled_by(4, day => "2027-03-0{day + 1}.svg")
    is_in_days = folder is not "" | "days/../"
    is_taken = if is_in_days { stills.has(name) } else { name == "site.json" }
    expect outcome.exit_code == if is_taken { 2 } else { 0 }
    if is_taken { return }

    expect read_file(if is_in_days { "days/{name}" } else { name })?.contains("<animate") == true
    for still in stills {
      expect read_file("days/{still}")?.contains("<animate") == false
    }
  })
}

test "two runs at once can't mix their stills in one folder" with scenarios {
  with_tool(() => {
    scenarios.write_file("short.json", site_file([`"name": "Wash", "days": 1`], ["#"]))
    scenarios.check_concurrent(
      "site.json --stills days -o long.svg",
      "short.json --stills days -o short.svg",
    )
  })
}

test "a gable is painted from one tower, with the last of the poles" with scenarios {
  gable = site_file([`"name": "Paint", "days": 2, "reach": 1`], [".#.", "###", "###"], poles: 21)
  stdout = """
    1 Test Lane
    Scaffolding stands for 4 days: Mon 1 Mar 2027 to Thu 4 Mar 2027.
    It's largest on Mon 1 Mar 2027, with 3 bays and 21 of the 21 poles.

    Job      Work  When
    Paint  2 days  Tue 2 Mar 2027 to Wed 3 Mar 2027

    Column  Wrapped  When
         1   0 days  never
         2   4 days  Mon 1 Mar 2027 to Thu 4 Mar 2027
         3   0 days  never

    Bays are given as column/floor.

    Mon 1 Mar 2027
      raise   2/1 2/2 2/3
      poles   21 standing, 0 in the yard

    Tue 2 Mar 2027
      work    Paint
      poles   21 standing, 0 in the yard

    Wed 3 Mar 2027
      work    Paint
      poles   21 standing, 0 in the yard

    Thu 4 Mar 2027
      strike  2/3 2/2 2/1
      poles   0 standing, 21 in the yard

    """
  scenarios.run(main, autostart: false, files: [("site.json", gable)], () => {
    expect run_command("site.json --diary") == CommandResult { exit_code: 0, stdout }
  })
}

test "the example keeps its plan" {
  expect report.notice(plan_of(example)) == """
    14 Alder Street
    Scaffolding stands for 45 days: Mon 1 Mar 2027 to Wed 14 Apr 2027.
    It's largest on Mon 22 Mar 2027, with 34 bays and 184 of the 190 poles.

    Job                     Work  When
    Rebuild tall chimney  3 days  Tue 2 Mar 2027 to Thu 4 Mar 2027
    Slate high roof       4 days  Tue 9 Mar 2027 to Fri 12 Mar 2027
    Render the flats      6 days  Mon 15 Mar 2027 to Mon 22 Mar 2027
    Repoint low chimney   2 days  Mon 22 Mar 2027 to Tue 23 Mar 2027
    Tile low roof         3 days  Tue 30 Mar 2027 to Thu 1 Apr 2027
    Limewash the cottage  4 days  Fri 2 Apr 2027 to Wed 7 Apr 2027
    Paint shopfronts      2 days  Mon 12 Apr 2027 to Tue 13 Apr 2027

    Column  Wrapped  When
         1  36 days  Tue 2 Mar 2027 to Wed 31 Mar 2027, and Fri 9 Apr 2027 to Wed 14 Apr 2027
         2  37 days  Mon 1 Mar 2027 to Wed 31 Mar 2027, and Fri 9 Apr 2027 to Wed 14 Apr 2027
         3  36 days  Tue 2 Mar 2027 to Wed 31 Mar 2027, and Fri 9 Apr 2027 to Wed 14 Apr 2027
         4  37 days  Tue 2 Mar 2027 to Thu 1 Apr 2027, and Fri 9 Apr 2027 to Wed 14 Apr 2027
         5  37 days  Tue 2 Mar 2027 to Thu 1 Apr 2027, and Fri 9 Apr 2027 to Wed 14 Apr 2027
         6  37 days  Tue 2 Mar 2027 to Thu 1 Apr 2027, and Fri 9 Apr 2027 to Wed 14 Apr 2027
         7  15 days  Mon 22 Mar 2027 to Mon 5 Apr 2027
         8  18 days  Mon 22 Mar 2027 to Thu 8 Apr 2027
         9  15 days  Mon 22 Mar 2027 to Mon 5 Apr 2027
        10  15 days  Mon 22 Mar 2027 to Mon 5 Apr 2027
        11  21 days  Fri 19 Mar 2027 to Thu 8 Apr 2027
        12  15 days  Mon 22 Mar 2027 to Mon 5 Apr 2027

    """
}

test "the terrace is done nine columns at a time" {
  expect report.notice(plan_of(terrace)) == """
    Long terrace
    Scaffolding stands for 81 days: Mon 1 Mar 2027 to Thu 20 May 2027.
    It's largest on Mon 8 Mar 2027, with 36 bays and 188 of the 190 poles.

    Job                    Work  When
    Roof                12 days  Tue 9 Mar 2027 to Fri 7 May 2027
      columns 1 to 9     5 days  Tue 9 Mar 2027 to Mon 15 Mar 2027
      columns 10 to 18   4 days  Mon 12 Apr 2027 to Thu 15 Apr 2027
      columns 19 to 24   3 days  Wed 5 May 2027 to Fri 7 May 2027
    Render              15 days  Tue 16 Mar 2027 to Thu 13 May 2027
      columns 1 to 9     6 days  Tue 16 Mar 2027 to Tue 23 Mar 2027
      columns 10 to 18   5 days  Fri 16 Apr 2027 to Thu 22 Apr 2027
      columns 19 to 24   4 days  Mon 10 May 2027 to Thu 13 May 2027
    Paint                9 days  Wed 24 Mar 2027 to Mon 17 May 2027
      columns 1 to 9     4 days  Wed 24 Mar 2027 to Mon 29 Mar 2027
      columns 10 to 18   3 days  Fri 23 Apr 2027 to Tue 27 Apr 2027
      columns 19 to 24   2 days  Fri 14 May 2027 to Mon 17 May 2027

    Column  Wrapped  When
         1  38 days  Mon 1 Mar 2027 to Wed 7 Apr 2027
         2  38 days  Mon 1 Mar 2027 to Wed 7 Apr 2027
         3  38 days  Mon 1 Mar 2027 to Wed 7 Apr 2027
         4  39 days  Mon 1 Mar 2027 to Thu 8 Apr 2027
         5  39 days  Mon 1 Mar 2027 to Thu 8 Apr 2027
         6  39 days  Mon 1 Mar 2027 to Thu 8 Apr 2027
         7  39 days  Tue 2 Mar 2027 to Fri 9 Apr 2027
         8  39 days  Tue 2 Mar 2027 to Fri 9 Apr 2027
         9  39 days  Tue 2 Mar 2027 to Fri 9 Apr 2027
        10  45 days  Mon 22 Mar 2027 to Wed 5 May 2027
        11  45 days  Mon 22 Mar 2027 to Wed 5 May 2027
        12  45 days  Mon 22 Mar 2027 to Wed 5 May 2027
        13  46 days  Mon 22 Mar 2027 to Thu 6 May 2027
        14  46 days  Mon 22 Mar 2027 to Thu 6 May 2027
        15  46 days  Mon 22 Mar 2027 to Thu 6 May 2027
        16  45 days  Tue 23 Mar 2027 to Thu 6 May 2027
        17  45 days  Tue 23 Mar 2027 to Thu 6 May 2027
        18  45 days  Tue 23 Mar 2027 to Thu 6 May 2027
        19  29 days  Thu 22 Apr 2027 to Thu 20 May 2027
        20  29 days  Thu 22 Apr 2027 to Thu 20 May 2027
        21  29 days  Thu 22 Apr 2027 to Thu 20 May 2027
        22  29 days  Thu 22 Apr 2027 to Thu 20 May 2027
        23  29 days  Thu 22 Apr 2027 to Thu 20 May 2027
        24  29 days  Thu 22 Apr 2027 to Thu 20 May 2027

    """
}

test "narrower stages finish the terrace sooner, if the jobs have the days" with scenarios {
  with_tool(() => {
    scenarios.write_file("narrow.json", terrace.replace(`"Paint"] }`, `"Paint"], "width": 4 }`))
    expect run_command("narrow.json").stdout.contains("Scaffolding stands for 52 days")
    scenarios.write_file("narrow.json", terrace.replace(`"Paint"] }`, `"Paint"], "width": 2 }`))
    expect run_command("narrow.json") == refusal(
      1,
      "'Paint' has 12 stages, but only 9 days: give it at least 12 days, or try another width for its sweep",
    )
  })
}

test "a slow crew clears the terrace's first houses first" {
  source = terrace
    .replace(`"bays_per_day": 6`, `"bays_per_day": 3`)
    .replace(`"Paint"] }`, `"Paint"], "width": 4 }`)
  expect report.notice(plan_of(source)) == """
    Long terrace
    Scaffolding stands for 88 days: Mon 1 Mar 2027 to Thu 27 May 2027.
    It's largest on Mon 22 Mar 2027, with 36 bays and 188 of the 190 poles.

    Job                    Work  When
    Roof                12 days  Tue 9 Mar 2027 to Thu 13 May 2027
      columns 1 to 4     2 days  Tue 9 Mar 2027 to Wed 10 Mar 2027
      columns 5 to 8     2 days  Tue 16 Mar 2027 to Wed 17 Mar 2027
      columns 9 to 12    2 days  Mon 29 Mar 2027 to Tue 30 Mar 2027
      columns 13 to 16   2 days  Tue 13 Apr 2027 to Wed 14 Apr 2027
      columns 17 to 20   2 days  Wed 28 Apr 2027 to Thu 29 Apr 2027
      columns 21 to 24   2 days  Wed 12 May 2027 to Thu 13 May 2027
    Render              15 days  Thu 11 Mar 2027 to Mon 17 May 2027
      columns 1 to 4     3 days  Thu 11 Mar 2027 to Mon 15 Mar 2027
      columns 5 to 8     3 days  Thu 18 Mar 2027 to Mon 22 Mar 2027
      columns 9 to 12    3 days  Wed 31 Mar 2027 to Fri 2 Apr 2027
      columns 13 to 16   2 days  Thu 15 Apr 2027 to Fri 16 Apr 2027
      columns 17 to 20   2 days  Fri 30 Apr 2027 to Mon 3 May 2027
      columns 21 to 24   2 days  Fri 14 May 2027 to Mon 17 May 2027
    Paint                9 days  Tue 16 Mar 2027 to Tue 18 May 2027
      columns 1 to 4     2 days  Tue 16 Mar 2027 to Wed 17 Mar 2027
      columns 5 to 8     2 days  Tue 23 Mar 2027 to Wed 24 Mar 2027
      columns 9 to 12    2 days  Mon 5 Apr 2027 to Tue 6 Apr 2027
      columns 13 to 16    1 day  Mon 19 Apr 2027
      columns 17 to 20    1 day  Tue 4 May 2027
      columns 21 to 24    1 day  Tue 18 May 2027

    Column  Wrapped  When
         1  29 days  Mon 1 Mar 2027 to Mon 29 Mar 2027
         2  29 days  Mon 1 Mar 2027 to Mon 29 Mar 2027
         3  30 days  Mon 1 Mar 2027 to Tue 30 Mar 2027
         4  30 days  Tue 2 Mar 2027 to Wed 31 Mar 2027
         5  36 days  Mon 8 Mar 2027 to Mon 12 Apr 2027
         6  37 days  Mon 8 Mar 2027 to Tue 13 Apr 2027
         7  37 days  Tue 9 Mar 2027 to Wed 14 Apr 2027
         8  37 days  Tue 9 Mar 2027 to Wed 14 Apr 2027
         9  42 days  Wed 17 Mar 2027 to Tue 27 Apr 2027
        10  43 days  Wed 17 Mar 2027 to Wed 28 Apr 2027
        11  43 days  Wed 17 Mar 2027 to Wed 28 Apr 2027
        12  43 days  Thu 18 Mar 2027 to Thu 29 Apr 2027
        13  45 days  Mon 29 Mar 2027 to Wed 12 May 2027
        14  44 days  Tue 30 Mar 2027 to Wed 12 May 2027
        15  44 days  Tue 30 Mar 2027 to Wed 12 May 2027
        16  44 days  Wed 31 Mar 2027 to Thu 13 May 2027
        17  37 days  Tue 13 Apr 2027 to Wed 19 May 2027
        18  37 days  Tue 13 Apr 2027 to Wed 19 May 2027
        19  37 days  Wed 14 Apr 2027 to Thu 20 May 2027
        20  36 days  Thu 15 Apr 2027 to Thu 20 May 2027
        21  30 days  Tue 27 Apr 2027 to Wed 26 May 2027
        22  30 days  Wed 28 Apr 2027 to Thu 27 May 2027
        23  29 days  Thu 29 Apr 2027 to Thu 27 May 2027
        24  29 days  Thu 29 Apr 2027 to Thu 27 May 2027

    """
}

// Changes one byte of a valid input, or truncates the input there.
test "damaged input is refused or planned, with no panic" (position: u16, new_byte: u8?) {
  var input = if each(false, true) { copy terrace.bytes } else { copy example }
  index = Int(position) % input.size
  if new_byte is some(byte) { input[index] = byte } else { input.truncate(index) }
  _ = plan_of(input) catch _ { return }
}

test "a reader that goes away ends the tool with 141" with scenarios {
  with_tool(() => {
    process = start_command("site.json")
    process.close_output()
    expect process.wait_for_exit(1m) == 141
  })
}
