import cli
import io
import system
import ./picture/scene { Scene }
import ./plan { Plan }
import ./report
import ./site

// Plans the scaffolding for a building's front, prints how long it will stand, and saves a
// time-lapse.
data Options {
  site: cli.File,     // the front and its jobs, in JSON
  out: cli.File?,     // where to save the time-lapse (default: time-lapse.svg)
  stills: cli.File?,  // also save a picture of each day in this new or empty folder
  diary: Bool,        // also print what to raise and strike each day
}

Options is cli.Cli {
  site as "SITE", out as "-o --out FILE", stills as "--stills FOLDER"
}

type Failure = bad_site(Text) | bad_option(Text) | read_failed(Text) | write_failed(Text)

fn run(options: Options) {
  source = io.reader(options.site.path()).read_all() catch e { fail Failure.read_failed("{e}") }
  works = Plan.new(site.parse(source)) catch e { fail Failure.bad_site("{e}") }
  write_results(works, options) catch io.Error(e) { fail Failure.write_failed("{e}") }
}

fn write_results(works: Plan, options: Options) {
  // The time-lapse never replaces the site file. A new folder can change where a path leads, so an
  // answer from before it was made doesn't count.
  claim before io.save_or_print(target, _) {
    target is some(film)
      and io.is_same_file(film, options.site.path()) returned false
      and after io.make_folders returned _ {
        io.is_same_file(film, options.site.path()) returned false
      }
  }

  _lock: io.Lock? = if options.stills is some(folder) {
    lock_empty_folder(folder.path())
  } else {
    none
  }

  out: Path = if options.out is some(named) { named.path() } else { "time-lapse.svg" }
  if io.is_same_file(out, options.site.path()) {
    fail Failure.bad_option("the time-lapse would overwrite the site file")
  }

  // This is asked before the save, which puts a new file in the old one's place.
  is_film_printed = is_standard_output(out)
  pictures = Scene.new(works)
  io.save_or_print(out, add => add(pictures.time_lapse()))
  if options.stills is some(folder) { save_stills(works, pictures, folder.path(), out) }

  var text = report.notice(works)
  if options.diary { text.add("\n{report.diary(works)}") }
  if not is_film_printed {
    io.with_stdout(add => add(text))
  } else if Stderr.write(text) is :failed(_) {
    fail Failure.write_failed("the notice couldn't be printed")
  }
}

// A terminal or /dev/null doesn't count, as it keeps no file for the notice to spoil.
fn is_standard_output(path: Path) -> Bool {
  io.is_same_file(path, "/dev/stdout") and io.stat(path)?.kind != :char_device
}

// The time-lapse is saved first, as only a file that's there can be recognized by any of its names.
fn save_stills(works: Plan, pictures: Scene, folder: Path, time_lapse: Path) {
  stills: List<Path> = works.days.map(day => "{folder}/{day.date}.svg")
  if stills.any(still => io.is_same_file(still, time_lapse)) {
    fail Failure.bad_option("a still would overwrite the time-lapse")
  }

  for at, still in stills { io.save(still, pictures.still(at), durable: false) }
}

// Days from another run's plan would pass for part of this one.
fn lock_empty_folder(folder: Path) -> io.Lock {
  io.make_folders(folder)
  lock = io.lock("{folder}/")
  if not io.list_names(folder).is_empty() {
    fail Failure.bad_option("the folder for stills isn't empty")
  }

  lock
}

fn report_error(exit_code: u8, message: Str) -> u8 {
  io.report(exit_code, "scaffold: {system.unquoted_line(message)}")
}

fn main() -> u8 {
  options = cli.read<Options>("scaffold") catch e { return cli.report(e) }
  run(options) catch failure {
    return match failure {
      :bad_site(message) => report_error(1, message)
      :bad_option(message) | :read_failed(message) => report_error(2, message)
      :write_failed(message) => report_error(3, message)
    }
  }

  0
}
