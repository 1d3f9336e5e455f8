// Points out the periods whose readings the estimated use doesn't explain, and then judges whether
// the latest leak is still running.
import time { Date }
import ./periods { Period }
import ./usage { Usage }
import ./weeks

pub type Kind =
  | leak     // water went missing
  | gain     // there's more water than there should be
  | misread  // a leak and a gain cancel out, so the reading between them is probably wrong

// `missing` is negative for a gain. For a misreading, the period ends at the doubtful reading.
pub data Finding { kind: Kind, period: Period, missing: Int }

pub fn Finding.per_day(self) -> Int {
  @missing.mul_div(1, @period.days(), :half_up) else panic("a period lasts at least a day")
}

// Both lists are in order. The owner is shown `joined`, in which leaks in a row are one, and so are
// gains. It takes `separate` to see how a leak's rate changed.
pub type Findings { separate: List<Finding>, pub readonly joined: List<Finding> }
  claim last_seen(@joined) == last_seen(@separate)

pub fn find(history: [Period], rates: Usage) -> Findings {
  claim last_seen(result.joined) == last_seen(separate_findings(history, rates))

  separate = separate_findings(history, rates)
  var joined = List<Finding>()
  for finding in separate { add(edit joined, finding) }
  Findings { separate, joined }
}

fn separate_findings(history: [Period], rates: Usage) -> List<Finding> {
  var found = List<Finding>(), next = 0
  var ordinary_since = 0  // No period from this one on is part of a finding yet.
  while next < history.size {
    period = history[next]
    next += 1
    if history.get(next) is some(after) and is_misread(period, after, rates) {
      found.push(Finding { kind: :misread, period, missing: missing(period, rates) })
      next += 1
    } else {
      week = weeks.reach_back_a_week(history[ordinary_since..next])
      finding = judge(period, rates) else judge(week, rates) else continue
      if found.last() is some(last)
          and lull(last, history[ordinary_since..next - 1], finding, rates) is some(between) {
        found.push(between)
      }

      found.push(finding)
    }

    ordinary_since = next
  }

  found
}

// Rough readings show a steady leak on some days and hide it on others. Returns the few ordinary
// days between two leaks as a leak too, unless they cancel the second out.
fn lull(before: Finding, ordinary: [Period], after: Finding, rates: Usage) -> Finding? {
  if before.kind != :leak or after.kind != :leak or ordinary.is_empty() { return none }
  period = weeks.reach_back_a_week(ordinary)
  liters = missing(period, rates)
  is_lull = period.from == before.period.to
    and period.to == after.period.from
    and period.days() < weeks.days
    and [before.period, period, after.period].all(it => it.is_measured())
    and liters + after.missing > 0
  if is_lull { Finding { kind: :leak, period, missing: liters } } else { none }
}

fn missing(period: Period, rates: Usage) -> Int {
  period.drawn() - rates.per_guest * period.guest_nights - rates.loss * period.days()
}

// How much may go missing, or turn up, with nothing wrong.
fn allowance(period: Period, rates: Usage) -> Int {
  by_guests = rates.per_guest * period.guest_nights * usage.variation_percent / 100
  by_rounding = (period.days() + period.guest_nights).ceil_div(2)  // The rates are whole liters.
  usage.doubt(period) + by_guests + by_rounding
}

fn is_ordinary(period: Period, rates: Usage) -> Bool {
  missing(period, rates).abs() <= allowance(period, rates)
}

fn judge(period: Period, rates: Usage) -> Finding? {
  liters = missing(period, rates)
  if is_ordinary(period, rates) or (liters < 0 and not period.is_measured()) { return none }
  Finding { kind: if liters > 0 { :leak } else { :gain }, period, missing: liters }
}

fn is_misread(first: Period, second: Period, rates: Usage) -> Bool {
  (some(a), some(b)) = (judge(first, rates), judge(second, rates)) else return false
  both = periods.joined(first, second) else return false
  a.kind != b.kind and is_ordinary(both, rates)
}

// Returns both as one, or none unless the next carries straight on from this one.
fn Finding.followed_by(self, next: Finding) -> Finding? {
  if next.kind != @kind { return none }
  period = try periods.joined_if_alike(@period, next.period)
  Finding { kind: @kind, period, missing: @missing + next.missing }
}

fn add(edit found: List<Finding>, finding: Finding) {
  claim last_seen(found) == last_seen(old found + [finding])

  if edit found.last() is some(last) and last.followed_by(finding) is some(both) {
    last = both
  } else {
    found.push(finding)
  }
}

pub type Status = running(Finding) | stopped(last_seen: Date)

// What became of the latest leak that was found in this history, or none if there wasn't one.
pub fn status(found: Findings, history: [Period], rates: Usage) -> Status? {
  // A leak that's pointed out is never dropped without a word.
  claim (result is not none) == found.joined.any(finding => finding.kind == :leak)

  // One period alone never ends a leak.
  claim if result is some(:stopped(date)) {
    date == last_seen(found.joined) and measured_since(history, date) >= 2
  }

  leaks = found.separate.filter(finding => finding.kind == :leak)
  latest = try leaks.last()
  evidence = history.filter(period => is_evidence(period, found.separate))

  // A period that's set aside only shows the least that leaked, so it can raise the rate that was
  // last measured, but not lower it. Of that rate and the later ones, the plan takes the fastest
  // that hasn't been ruled out.
  last_measured = leaks.find_last_where(leak => leak.period.is_measured()) else 0
  var going_on = List<Finding>()
  for i in last_measured..leaks.size {
    invariant if going_on.is_empty() and i > last_measured {
      measured_since(history, leaks[i - 1].period.to.date) >= 2
    }

    leak = at_latest_rate(leaks[..i + 1], rates)
    if not has_stopped(leak, evidence, rates) { going_on.push(leak) }
  }

  fastest = going_on.max_by(leak => leak.per_day()) else return :stopped(latest.period.to.date)
  :running(fastest)
}

spec fn last_seen(found: [Finding]) -> Date? {
  found.filter(finding => finding.kind == :leak).last()?.period.to.date
}

spec fn measured_since(history: [Period], date: Date) -> Int {
  history.count(period => period.is_measured() and period.from.date >= date)
}

// One day gives only a rough rate. So this joins the last leak with those just before it, until it
// has a week, or the rate plainly changes.
fn at_latest_rate(leaks: [Finding], rates: Usage) -> Finding {
  claim result.period.to == leaks[leaks.size - 1].period.to

  var latest = leaks[leaks.size - 1]
  for earlier in reverse leaks[..leaks.size - 1] {
    if latest.period.days() >= weeks.days { break }
    both = earlier.followed_by(latest) else break
    change = latest.missing - both.per_day() * latest.period.days()
    if change.abs() > allowance(latest.period, rates) { break }
    latest = both
  }

  latest
}

// A leak has stopped once two later periods in a row, or two weeks in a row, each rule it out.
fn has_stopped(leak: Finding, evidence: [Period], rates: Usage) -> Bool {
  claim if result {
    evidence.count(period => period.from.date >= leak.period.to.date) >= 2
  }

  since = evidence.filter(period => period.from.date >= leak.period.to.date)
  for start in 0..since.size - 1 {
    run = since[start..]
    if two_periods_rule_out(run, leak, rates) or two_weeks_rule_out(run, leak, rates) {
      return true
    }
  }

  false
}

// This and the next judge just the start of the run.
fn two_periods_rule_out(run: [Period], leak: Finding, rates: Usage) -> Bool {
  rules_out(run[0..1], leak, rates) and rules_out(run[1..2], leak, rates)
}

fn two_weeks_rule_out(run: [Period], leak: Finding, rates: Usage) -> Bool {
  first = weeks.take_at_least_a_week(run) else return false
  second = weeks.take_at_least_a_week(run[first.size..]) else return false
  rules_out(first, leak, rates) and rules_out(second, leak, rates)
}

// Whether less can have gone missing in these periods than the leak would have taken.
fn rules_out(run: [Period], leak: Finding, rates: Usage) -> Bool {
  // The dipstick's errors cancel out where two periods meet, but not across one that's passed over.
  var unbroken = List<Period>()
  for period in run {
    if edit unbroken.last() is some(last) and periods.joined(last, period) is some(both) {
      last = both
    } else {
      unbroken.push(period)
    }
  }

  most_missing = unbroken.sum(period => missing(period, rates) + allowance(period, rates))
  most_missing < leak.per_day() * run.sum(period => period.days())
}

// Whether a period can show how little leaked. An unknown amount went in during a gain, and a
// doubtful reading spoils the periods on both sides of it.
fn is_evidence(period: Period, found: [Finding]) -> Bool {
  period.is_measured() and not found.any(it => match it.kind {
    :leak => false
    :gain => it.period.from.date <= period.from.date < it.period.to.date
    :misread => it.period.to.date == period.from.date or it.period.to.date == period.to.date
  })
}
