// cistern FOLDER
//
// Reads the owner's files, and prints the report. It exits with 1 if any day falls below the
// reserve, and with 2 if there's no plan.
import cli
import io
import json
import system
import time { Date }
import zone
import ./forecast { Request }
import ./leaks
import ./logbook { Files, Logbook }
import ./periods
import ./problem { Problem }
import ./report
import ./schedule
import ./setup { Setup }
import ./usage

// Estimates a guesthouse's water use, and plans its tanker deliveries.
data Options {
  folder: cli.File,   // has cistern.json, readings.csv, bookings.csv, deliveries.csv and rain.csv
  today: Date?,       // plan as if it were this date
  until: Date?,       // plan to this date, instead of the last booked night
  leak_mended: Bool,  // don't assume that the latest leak goes on
  m3: Bool,           // show the replays in cubic meters
}

Options is cli.Cli {
  folder as "FOLDER", today as "--today DATE", until as "--until DATE"
}

fn main() -> u8 {
  options = cli.read<Options>("cistern") catch e { return cli.report(e) }
  run(options) catch e {
    match e {
      Problem(problem) => io.report(2, "cistern: {system.unquoted_line(problem.message)}")
      io.Error(reason) => io.report(2, "cistern: {reason}")
    }
  }
}

// Returns the exit code.
fn run(options: Options) -> u8 {
  today = options.today else local_date()
  house = read_setup(options.folder.path())
  log = Logbook.parse(read_files(options.folder.path()), house, today)

  history = periods.history(log, house)
  rates = usage.estimate(history.measured())
  findings = leaks.find(history.periods, rates)

  leak = if options.leak_mended { none } else { leaks.status(findings, history.periods, rates) }
  loss = rates.loss + if leak is some(:running(found)) { found.per_day() } else { 0 }
  request = Request { today, until: options.until, per_guest: rates.per_guest, loss }
  coming = forecast.forecast(log, house, request)
  plan = schedule.plan(coming.outlook)

  sections = [
    report.estimate(rates, history),
    report.findings(findings.joined, history),
    report.assumptions(coming, leak),
    report.arranged(coming, plan),
    report.proposed(coming, plan, house.tanker.price),
    report.replays(coming, plan, if options.m3 { :m3 } else { :liters }),
    report.low_days(coming, plan),
  ]
  io.write_stdout(sections.filter(text => not text.is_empty()).join("\n"))
  if plan.low_days(house.reserve_liters).is_empty() { 0 } else { 1 }
}

fn local_date() -> Date {
  here = zone.local(system.time_zone()) catch e { fail Problem { message: "{e}" } }
  here.to_local(Clock.now()).date
}

fn read_setup(folder: Path) -> Setup {
  text = io.read("{folder}/cistern.json")
  json.decode_strict<Setup>(text) catch e { fail Problem { message: "cistern.json: {e}" } }
}

fn read_files(folder: Path) -> Files {
  Files {
    readings: io.read_text("{folder}/readings.csv"),
    bookings: io.read_text("{folder}/bookings.csv"),
    deliveries: io.read_text("{folder}/deliveries.csv"),
    rain: io.read_text("{folder}/rain.csv"),
  }
}
