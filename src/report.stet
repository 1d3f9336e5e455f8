// Words the results for the owner. Each function returns a section, or "" if it has nothing to say.
import ./leaks { Finding }
import ./periods { History }
import ./usage { Usage }

pub fn estimate(rates: Usage, history: History) -> Text {
  section("Water use, from {rates.periods_kept} of {history.periods.size} measured periods", [
    "Each guest uses {liters(rates.per_guest)} a night.",
    "The steady loss is {liters(rates.loss)} a day.",
  ])
}

pub fn findings(found: [Finding], history: History) -> Text {
  var lines = found.map(describe)
  if not found.any(finding => finding.kind == :leak) {
    lines.insert(0, "No measured period suggests a leak.")
  }

  for gap in history.skipped {
    lines.push("{gap.from} to {gap.to}: not checked, since {gap.reason.words}.")
  }

  section("Leaks", lines)
}

fn describe(finding: Finding) -> Text {
  (from, to) = (finding.period.from.date, finding.period.to.date)
  amount = liters(finding.missing.abs())
  match finding.kind {
    :leak =>
      "{from} to {to}: POSSIBLE LEAK. {amount} is missing, or {liters(finding.per_day())} a day."
    :gain => "{from} to {to}: {amount} more than expected. Is a delivery or rain not logged?"
    :misread =>
      "{to}: the reading looks {amount} too {if finding.missing > 0 { "low" } else { "high" }}."
  }
}

fn section(title: Str, lines: [Text]) -> Text {
  "{title}\n" + lines.map(line => "  {line}\n").join("")
}

fn liters(amount: Int) -> Text { "{amount.with_commas()} L" }
