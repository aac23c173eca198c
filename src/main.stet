// The command that drives the library: it reads a tariff and a site, and prints their bill.
import cli
import io
import json { Json }
import system
import ./bill
import ./report
import ./site { Site }
import ./tariff { Tariff }

// Calculates a data center's water and sewer bill.
data Options {
  tariff: cli.File,  // the utility's tariff, as JSON
  site: cli.File,    // the meters, readings and samples, as JSON
  as_json: Bool,     // print the bill as JSON
}

Options is cli.Cli { tariff as "TARIFF", site as "SITE", as_json as "--json" }

data Failure { exit_code: u8, message: Text }

const exit_refused = 1
const exit_unreadable = 2
const exit_output_lost = 3

// An unknown field is refused, since a misspelled one would silently change the bill.
fn load<T: Json + Owned>(what: Str, file: cli.File) -> T {
  source = io.read(file.path()) catch e {
    fail Failure { exit_code: exit_unreadable, message: "{e}" }
  }

  json.decode_strict<T>(source) catch e {
    fail Failure { exit_code: exit_refused, message: "in the {what}: {e}" }
  }
}

fn run(options: Options) {
  prices = load<Tariff>("tariff", options.tariff)
  metering = load<Site>("site", options.site)
  itemized = bill.calculate(metering, prices) catch e {
    fail Failure { exit_code: exit_refused, message: "{e}" }
  }

  output = if options.as_json {
    json.pretty(json.encode(itemized)) + "\n"
  } else {
    report.render(itemized)
  }

  io.with_stdout(add => add(output)) catch e {
    fail Failure { exit_code: exit_output_lost, message: "the output is incomplete: {e}" }
  }
}

fn main() -> u8 {
  options = cli.read<Options>("waterbill") catch e { return cli.report(e) }
  run(options) catch failure {
    return io.report(failure.exit_code, "waterbill: {system.unquoted_line(failure.message)}")
  }

  0
}
