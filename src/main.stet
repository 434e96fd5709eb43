import cli
import io
import system
import ./plan { Plan }
import ./report
import ./site

// Plans the scaffolding for a building's front, and prints how long it will stand.
data Options {
  site: cli.File,  // the front and its jobs, in JSON
  diary: Bool,     // also print what to raise and strike each day
}

Options is cli.Cli { site as "SITE" }

type Failure = bad_site(Text) | read_failed(Text) | write_failed(Text)

fn run(options: Options) {
  source = io.reader(options.site.path()).read_all() catch e { fail Failure.read_failed("{e}") }
  works = Plan.new(site.parse(source)) catch e { fail Failure.bad_site("{e}") }
  var text = report.notice(works)
  if options.diary { text.add("\n{report.diary(works)}") }
  io.with_stdout(add => add(text)) catch e { fail Failure.write_failed("{e}") }
}

fn report_error(exit_code: u8, message: Str) -> u8 {
  io.report(exit_code, "scaffold: {system.unquoted_line(message)}")
}

fn main() -> u8 {
  options = cli.read<Options>("scaffold") catch e { return cli.report(e) }
  run(options) catch failure {
    return match failure {
      :bad_site(message) => report_error(1, message)
      :read_failed(message) => report_error(2, message)
      :write_failed(message) => report_error(3, message)
    }
  }

  0
}
