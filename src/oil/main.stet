// The command, which replays an event file and answers one question about it.
import cli
import io
import oil { Mill }
import system
import ./report

// Replays an olive mill's events, and says where each grower's oil went.
data Options { command: Command }

type Command =
  | check(file: cli.File)  // check the events, and show where the mass is
  | accounts(file: cli.File)  // show where each grower's fruit is, and their losses
  | shares(file: cli.File, lot: Text, Display)  // show each grower's share of a lot
  | trace(file: cli.File, ticket: Text)  // list the lots and vessels that have any of a delivery

data Display {
  exact: Bool,  // print exact fractions, which may be very long
}

Options is cli.Cli { command as "COMMAND" }
Display is cli.Cli

const refused: u8 = 1
const unreadable: u8 = 2
const output_lost: u8 = 3

data Failure { exit_code: u8, message: Text }

fn not_found(kind: Str, name: Str) -> Failure {
  Failure { exit_code: refused, message: "there's no {kind} {oil.show_name(name)}" }
}

fn load(file: cli.File) -> Mill fails Failure {
  claim if succeeds {
    any io.read(path, _) returned contents {
      path == file.path() and any oil.replay(replayed) returned books {
        replayed == contents and identical(result, books)
      }
    }
  }

  contents = io.read(file.path()) catch e { fail Failure { exit_code: unreadable, message: "{e}" } }
  oil.replay(contents) catch bad {
    fail Failure { exit_code: refused, message: "line {bad.number}: {bad.mistake.text()}" }
  }
}

fn answer(command: Command) -> Text fails Failure {
  // The answer is the whole report on what was asked.
  claim if succeeds {
    any load(_) returned books {
      match command {
        :check(_) => result == report.balance(books)
        :accounts(_) => result == report.accounts(books)
        :shares(_, lot, display) => books.shares_of_lot(lot) is some(shares)
          and result
            == if display.exact {
              report.exact_shares(shares)
            } else {
              report.rounded_shares(shares)
            }
        :trace(_, ticket) => books.trace(ticket) is some(found) and result == report.trace(found)
      }
    }
  }

  match command {
    :check(file) => report.balance(load(file))
    :accounts(file) => report.accounts(load(file))
    :shares(file, lot, display) => {
      shares = load(file).shares_of_lot(lot) else fail not_found("lot", lot)
      if display.exact { report.exact_shares(shares) } else { report.rounded_shares(shares) }
    }
    :trace(file, ticket) =>
      report.trace(load(file).trace(ticket) else fail not_found("delivery", ticket))
  }
}

fn main() -> u8 {
  // The whole answer is written, or else the exit code isn't 0.
  claim before io.write_stdout(written) { last answer returned output and written == output.bytes }
  claim if result == 0 {
    after answer(_) returned _ { io.write_stdout returned _ }
  }

  // So 0 always means an answer, unless the command line was turned down or asked for help.
  claim if result == 0 { io.write_stdout returned _ or cli.read<Options> failed _ }

  options = cli.read<Options>("oil") catch e { return cli.report(e) }
  output = answer(options.command) catch failure {
    return io.report(failure.exit_code, "oil: {system.unquoted_line(failure.message)}")
  }

  io.write_stdout(output) catch e { return io.report(output_lost, "oil: output was lost: {e}") }
  0
}
