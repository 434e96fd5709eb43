// These tests run the real main on a simulated machine.
import file_details
import server/scenarios { CommandResult, read_file, run_command, start_command }
import ./examples { corner_shop, corner_shop_notice, terrace }
import ./helpers { site_file }

fn with_tool(scene: fn()) {
  good = site_file([`"name": "Paint", "days": 2`], ["W#", "D#"])
  bad = site_file([])
  scenarios.run(main, autostart: false, files: [("site.json", good), ("bad.json", bad)], scene)
}

fn refusal(exit_code: u8, message: Str) -> CommandResult {
  CommandResult { exit_code, stderr: "scaffold: {message}\n" }
}

test "the corner shop gets its notice, film and stills, and later runs spoil nothing"
    with scenarios {
  scenarios.run(main, autostart: false, files: [("site.json", corner_shop)], () => {
    expect run_command("site.json -o film.svg --stills days")
      == CommandResult { exit_code: 0, stdout: corner_shop_notice }
    expect read_file("film.svg")?.contains("<animate") == true
    for day in 1..=12 {
      expect (read_file("days/2027-03-{day.zero_pad(2)}.svg") is not none) == (day <= 11)
    }

    expect run_command("site.json --stills days") == refusal(2, "the folder for stills isn't empty")
    expect read_file("time-lapse.svg") is none
    expect run_command("site.json -o ./site.json")
      == refusal(2, "the time-lapse would overwrite the site file")
    expect read_file("site.json") == corner_shop
  })
}

test "it prints the notice, or says what's wrong" with scenarios {
  with_tool(() => {
    expect run_command("site.json").stdout.contains("Scaffolding stands for 4 days")
    expect run_command("bad.json") == refusal(1, "there are no jobs")
    expect run_command("x") == refusal(2, `"x": no such file or folder`)
    expect run_command("--help").stdout.contains("usage")
  })
}

test "a mistyped year is refused, and nothing is saved" with scenarios {
  prime = `"name": "Prime", "days": 2, "columns": [1, 1]`
  sign = `"name": "Sign", "days": 1, "columns": [3, 3], "not_before": "2207-04-12"`
  too_long = "the works would last more than 3,650 days: 'Sign' can't begin before 2207-04-12"
  with_tool(() => {
    scenarios.write_file("typo.json", site_file([prime, sign], ["D#S"], 14, 1))
    scenarios.write_file("time-lapse.svg", "last week's film")
    expect run_command("typo.json --diary --stills days") == refusal(1, too_long)
    expect read_file("time-lapse.svg") == "last week's film"
    expect run_command("typo.json -o film.svg") == refusal(1, too_long)
    expect read_file("film.svg") is none
    expect run_command("site.json -o days/film.svg")
      == refusal(3, `"days/film.svg": no such file or folder`)

    // The file's other faults come first.
    scenarios.write_file("typo.json", site_file([sign, prime, prime], ["D#S"], 14, 1))
    expect run_command("typo.json") == refusal(1, "two jobs are named 'Prime'")
  })
}

test "the diary follows the notice, if it's asked for" with scenarios {
  with_tool(() => {
    notice = run_command("site.json").stdout
    expect not notice.contains("raise")
    expect run_command("site.json --diary").stdout.starts_with("{notice}\nBays are given as")
  })
}

test "the time-lapse is saved where it's wanted, but never over the site file" with scenarios {
  with_tool(() => {
    expect run_command("bad.json").exit_code == 1 and read_file("time-lapse.svg") is none
    expect run_command("site.json -o film.svg").exit_code == 0
      and read_file("time-lapse.svg") is none
    expect read_file("film.svg") is some(film) and film.contains("Thursday 4 March 2027")
    expect run_command("site.json").exit_code == 0
    expect read_file("time-lapse.svg") == read_file("film.svg")
    expect run_command("site.json -o ./site.json")
      == refusal(2, "the time-lapse would overwrite the site file")
    expect run_command("site.json -o no/film.svg")
      == refusal(3, `"no/film.svg": no such file or folder`)
  })
}

test "the site file is safe from a path through the new folder for stills" with scenarios {
  with_tool(() => {
    site_before = read_file("site.json")
    outcome = run_command("site.json --stills days -o days/../site.json")
    expect read_file("site.json") == site_before
    expect outcome == refusal(2, "the time-lapse would overwrite the site file")
  })
}

test "each day gets a still, in a folder that holds no others" with scenarios {
  with_tool(() => {
    expect run_command("site.json --stills days").exit_code == 0
    for (day, bays, yard) in [(1, 4, 76), (2, 4, 76), (3, 4, 76), (4, 0, 100)] {
      still = read_file("days/2027-03-0{day}.svg") else panic("a still is missing")
      expect still.count("#bay'") == bays and not still.contains("<animate")
      expect still.contains(">{yard} in the yard<") and still.contains(">{100 - yard} standing<")
    }

    expect read_file("days/2027-03-05.svg") is none
    expect run_command("site.json -o new.svg --stills days")
      == refusal(2, "the folder for stills isn't empty")
    expect read_file("new.svg") is none
  })
}

test "the time-lapse may go among the stills, but not under the name of one" with scenarios {
  with_tool(() => {
    expect run_command("site.json --stills all -o all/film.svg").exit_code == 0
    expect run_command("site.json --stills days -o days/2027-03-02.svg")
      == refusal(2, "a still would overwrite the time-lapse")
  })
}

test "however the paths are spelled, no file is saved over another of the run's" with scenarios {
  folder = each("", "days/", "./days/../days/", "days/../", "link/")
  name = each("film.svg", "site.json", "2027-03-01.svg", "2027-03-04.svg", "2027-03-05.svg")
  is_linked = each(false, true)
  with_tool(() => {
    site_before = read_file("site.json")
    film = "{folder}{name}"
    scenarios.main_host().run_function(() => {
      file_details.make_symlink("days", "link") catch _ { panic("the name is free") }
      file_details.make_symlink(system.any_path(film), "latest.svg") catch _ {
        panic("the name is free")
      }
    })

    outcome =
      run_command("site.json --stills days -o {if is_linked { "latest.svg" } else { film }}")
    expect read_file("site.json") == site_before

    stills = List.filled_by(4, day => "2027-03-0{day + 1}.svg")
    is_in_days = folder is not "" | "days/../"
    is_taken = if is_in_days { stills.has(name) } else { name == "site.json" }
    expect outcome.exit_code == if is_taken { 2 } else { 0 }
    if is_taken { return }

    expect read_file(if is_in_days { "days/{name}" } else { name })?.contains("<animate") == true
    for still in stills {
      expect read_file("days/{still}")?.contains("<animate") == false
    }
  })
}

test "two runs at once can't mix their stills in one folder" with scenarios {
  with_tool(() => {
    scenarios.write_file("short.json", site_file([`"name": "Wash", "days": 1`], ["#"]))
    scenarios.check_concurrent(
      "site.json --stills days -o long.svg",
      "short.json --stills days -o short.svg",
    )
  })
}

test "a gable is painted from one tower, with the last of the poles" with scenarios {
  gable = site_file([`"name": "Paint", "days": 2, "reach": 1`], [".#.", "###", "###"], poles: 21)
  stdout = """
    1 Test Lane
    Scaffolding stands for 4 days: Mon 1 Mar 2027 to Thu 4 Mar 2027.
    It's largest on Mon 1 Mar 2027, with 3 bays and 21 of the 21 poles.

    Job      Work  When
    Paint  2 days  Tue 2 Mar 2027 to Wed 3 Mar 2027

    Column  Wrapped  When
         1   0 days  never
         2   4 days  Mon 1 Mar 2027 to Thu 4 Mar 2027
         3   0 days  never

    Bays are given as column/floor.

    Mon 1 Mar 2027
      raise   2/1 2/2 2/3
      poles   21 standing, 0 in the yard

    Tue 2 Mar 2027
      work    Paint
      poles   21 standing, 0 in the yard

    Wed 3 Mar 2027
      work    Paint
      poles   21 standing, 0 in the yard

    Thu 4 Mar 2027
      strike  2/3 2/2 2/1
      poles   0 standing, 21 in the yard

    """
  scenarios.run(main, autostart: false, files: [("site.json", gable)], () => {
    expect run_command("site.json --diary") == CommandResult { exit_code: 0, stdout }
  })
}

test "narrower stages finish the terrace sooner, if the jobs have the days" with scenarios {
  with_tool(() => {
    scenarios.write_file("narrow.json", terrace.replace(`"Paint"] }`, `"Paint"], "width": 4 }`))
    expect run_command("narrow.json").stdout.contains("Scaffolding stands for 52 days")
    scenarios.write_file("narrow.json", terrace.replace(`"Paint"] }`, `"Paint"], "width": 2 }`))
    expect run_command("narrow.json") == refusal(
      1,
      "'Paint' has 12 stages, but only 9 days: give it at least 12 days, or try another width for its sweep",
    )
  })
}

test "a reader that goes away ends the tool with 141" with scenarios {
  with_tool(() => {
    process = start_command("site.json")
    process.close_output()
    expect process.wait_for_exit(1m) == 141
  })
}
