// The command that drives the library. It exits with 1 if a period falls short, with 2 if it can't
// use its input, and with 3 if its output was lost.
import cli
import io
import json
import system
import ./report
import ./request { Request }
import ./rota
import ./town { Town }

// Plans load shedding for the town in FILE, or on standard input, and prints the rota and each
// area's share.
data Options { file: cli.File? }

Options is cli.Cli { file as "FILE" }

fn read_town(file: cli.File?) -> Town {
  json.decode_strict<Request>(io.reader_or_stdin(file?.path()).read_all()).to_town()
}

fn report_error(exit_code: u8, message: Str) -> u8 {
  io.report(exit_code, "fair-turns: {system.unquoted_line(message)}")
}

fn main() -> u8 {
  options = cli.read<Options>("fair-turns") catch e { return cli.report(e) }
  town = read_town(options.file) catch e { return report_error(2, "{e}") }
  planned = rota.plan(town)
  io.with_stdout(add => add(report.text(town, planned))) catch e {
    return report_error(3, "the output is incomplete: {e}")
  }

  short = planned.sheddings.count(shedding => shedding.shortfall_kw > 0)
  if short == 0 { return 0 }
  report_error(1, "the reduction isn't met in {short.with_noun("period", "periods")}")
}
