// cablewatch INVENTORY [--from TIME]
//
// Reads the partner's maintenance notices from PARTNER_URL, and reports what the work will do to
// the circuits in INVENTORY.
import cli
import io
import system
import time
import ./assessment { Outcome, assess }
import ./feed
import ./inventory

// Finds the hours when a partner's maintenance would leave circuits or islands with no path.
data Options {
  inventory: cli.File,
  from: time.Timestamp?,  // report from this time and not from now, as in 2027-03-01T00:00:00Z
}

Options is cli.Cli { inventory as "INVENTORY", from as "--from TIME" }

type Failure { outcome: Outcome, message: Text }

fn read_inventory(path: Path) -> inventory.Inventory {
  claim if succeeds {
    any io.read(from, _) returned source {
      from == path and identical(inventory.parse(source), result)
    }
  }

  source = io.read(path) catch e { fail Failure { outcome: :bad_input, message: "{e}" } }
  inventory.parse(source) catch e {
    fail Failure { outcome: :bad_input, message: "the inventory is invalid: {e.reason}" }
  }
}

fn run(options: Options) -> Outcome {
  // Nothing is reported unless all of the feed has been read.
  claim before io.write_stdout(_) { feed.Partner.read_feed returned _ }
  claim if succeeds { feed.Partner.read_feed returned _ }

  // It prints the whole report on what was read, and nothing else, and returns that outcome.
  claim before read_inventory(path) { path == options.inventory.path() }
  claim before assess(network, received, from) {
    (last read_inventory returned parsed and identical(parsed, network))
      and (last feed.Partner.read_feed returned fetched and identical(fetched, received))
      and if options.from is some(chosen) { from == chosen.moment() }
  }

  claim if succeeds {
    last assess returned assessed
      and io.printed() == assessed.report.text()
      and result == assessed.outcome
  }

  claim if fails Failure(failure) { failure.outcome is :bad_input | :feed_unread | :output_lost }

  network = read_inventory(options.inventory.path())
  partner = feed.configured_partner() catch e {
    fail Failure { outcome: :bad_input, message: "{e}" }
  }

  received = partner.read_feed() catch e {
    fail Failure {
      outcome: :feed_unread,
      message: "can't read the partner's feed: {e.operator_message()}",
    }
  }

  assessed = assess(network, received, options.from?.moment() else Clock.now())
  io.write_stdout(assessed.report.text()) catch e {
    fail Failure { outcome: :output_lost, message: "the report is incomplete: {e}" }
  }

  assessed.outcome
}

fn main() -> u8 {
  claim run called or cli.read<Options> failed _

  // A run that failed never exits as if it had reported. These are the codes in README.md.
  claim if run called {
    (result == 0) == (run returned :no_outage)
      and (result == 1) == (run returned :outage)
      and (result == 4) == (run returned :needs_review)
  }

  options = cli.read<Options>("cablewatch") catch e { return cli.report(e) }
  outcome = run(options) catch failure {
    line = system.unquoted_line(failure.message)
    return io.report(failure.outcome.exit_code, "cablewatch: {line}")
  }

  outcome.exit_code
}
