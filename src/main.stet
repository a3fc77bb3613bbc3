// cablewatch INVENTORY [--from TIME]
//
// Reads the partner's maintenance notices from PARTNER_URL, and reports what the work will do to
// the circuits in INVENTORY.
import cli
import io
import system
import time
import ./feed
import ./forecast
import ./inventory
import ./report
import ./work

// Finds the hours when a partner's maintenance would leave circuits or islands with no path.
data Options {
  inventory: cli.File,
  from: time.Timestamp?,  // report from this time and not from now, as in 2027-03-01T00:00:00Z
}

Options is cli.Cli { inventory as "INVENTORY", from as "--from TIME" }

table Outcome  | exit_code: u8 {
  no_outage    | 0
  outage       | 1
  bad_input    | 2
  feed_unread  | 3
  needs_review | 4
  output_lost  | 5
}

type Failure { outcome: Outcome, message: Text }

fn read_inventory(path: Path) -> inventory.Inventory {
  source = io.read(path) catch e { fail Failure { outcome: :bad_input, message: "{e}" } }
  inventory.parse(source) catch e {
    fail Failure { outcome: :bad_input, message: "the inventory is invalid: {e.reason}" }
  }
}

fn run(options: Options) -> Outcome {
  // Nothing is reported unless all of the feed has been read.
  claim before io.write_stdout(_) { feed.Partner.read_feed returned _ }
  claim if succeeds { feed.Partner.read_feed returned _ }

  network = read_inventory(options.inventory.path())
  partner = feed.configured_partner() catch e {
    fail Failure { outcome: :bad_input, message: "{e}" }
  }

  received = partner.read_feed() catch e {
    fail Failure {
      outcome: :feed_unread,
      message: "can't read the partner's feed: {e.operator_message()}",
    }
  }

  planned = work.join(received.history, network.catalog)
  expected = forecast.forecast(network, planned.jobs, options.from?.moment() else Clock.now())
  text = report.Report(network, expected, planned.reviews, received.unidentified).text()
  io.write_stdout(text) catch e {
    fail Failure { outcome: :output_lost, message: "the report is incomplete: {e}" }
  }

  if expected.circuits.any(finding => finding.period.trouble is :outage) { return :outage }
  if planned.reviews.is_empty() and received.unidentified.is_empty() {
    :no_outage
  } else {
    :needs_review
  }
}

fn main() -> u8 {
  options = cli.read<Options>("cablewatch") catch e { return cli.report(e) }
  outcome = run(options) catch failure {
    line = system.unquoted_line(failure.message)
    return io.report(failure.outcome.exit_code, "cablewatch: {line}")
  }

  outcome.exit_code
}
