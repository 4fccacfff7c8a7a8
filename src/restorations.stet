// Works out which lapsed exceptions are worth restoring, and what that takes.
import ./definitions { Rule }
import ./findings { Finding }
import ./laptops { Laptop, Name }
import ./policies { Policy }
import ./values { Expectation, strictest }
import ./waivers { Safeguard, Waiver, end_of_cover, waivers_for }

// One step toward having an exception cover a check again. It may ask for more than the exception
// does, so that the new value breaks nothing else.
pub data Restore { safeguard: Rule, exception: Name, covers: Name }

pub data Restorations {
  steps: List<Restore>,
  unconfirmed: List<Name>,  // The steps rely on these facts, which held but aren't fresh.
}

// An exception that could cover its check again, if all of these safeguards held.
data Offer { exception: Name, covers: Name, safeguards: List<Safeguard> }

// The safeguards that hold, of the exceptions that cover some of this span.
fn safeguards_during(waivers: [Waiver], from: Moment, until: Moment) -> List<Safeguard> {
  waivers
    .filter(waiver => {
      not waiver.has_lapsed() and max(waiver.period.from, from) < min(waiver.period.until, until)
    })
    .flat_map(waiver => waiver.safeguards)
}

// Restoring an exception has to cover the check from now on, and for longer than it already has. So
// one that hasn't started is only of use as a renewal, which also relies on those that it renews.
fn offers_for(finding: Finding, waivers: [Waiver], now: Moment) -> List<Offer> {
  covered_until = end_of_cover(waivers, now)
  safe_until = max(finding.deadline else now, now)
  waivers
    .filter(waiver => {
      waiver.has_lapsed()
        and waiver.period.from <= covered_until
        and waiver.period.until > safe_until
    })
    .map(waiver => Offer {
      exception: waiver.id,
      covers: finding.check,
      safeguards: waiver.safeguards + safeguards_during(waivers, now, waiver.period.from),
    })
}

// The finding whose own rules a step on this check has to meet. There's none for the check that the
// exception covers, since the point is to be let off those.
fn Offer.other_finding(self, check: Name, findings: [Finding]) -> read Finding? {
  if check == @covers { return none }
  findings.first_where(finding => finding.check == check)
}

// A safeguard that holds needs a step too, if the fix for its own check could break it.
fn Offer.needs_step(self, safeguard: Safeguard, findings: [Finding]) -> Bool {
  if not safeguard.holds() { return true }
  finding = @other_finding(safeguard.rule.check, findings) else return false
  not finding.unmet.is_empty()
    and finding.expected is some(fixed)
    and fixed.combined_with(safeguard.rule.expected) != fixed
}

// Asks for a value that meets the safeguard, its check's own rules and the other safeguards that
// are relied on. Returns none if there's no such value.
fn Offer.step(self, safeguard: Rule, relied_on: [Safeguard], findings: [Finding]) -> Restore? {
  var wanted: List<Expectation> = [safeguard.expected]
  if @other_finding(safeguard.check, findings) is some(finding) {
    wanted.push(try finding.expected)
  }

  for other in relied_on {
    if other.rule.check == safeguard.check { wanted.push(other.rule.expected) }
  }

  Restore {
    safeguard: Rule { check: safeguard.check, expected: try strictest(wanted) },
    exception: @exception,
    covers: @covers,
  }
}

// Returns none if these offers can't all be taken without breaking a rule or a safeguard in use.
fn steps_for(offers: [Offer], in_use: [Safeguard], findings: [Finding]) -> List<Restore>? {
  relied_on = in_use + offers.flat_map(offer => offer.safeguards)
  var steps = List<Restore>()
  for offer in offers {
    for safeguard in offer.safeguards {
      if not offer.needs_step(safeguard, findings) { continue }
      steps.push_unique(try offer.step(safeguard.rule, relied_on, findings))
    }
  }

  steps
}

// If two exceptions can't both be restored, the first is offered.
pub fn restorations(
  policy: Policy,
  laptop: Laptop,
  findings: [Finding],
  now: Moment,
) -> Restorations {
  var candidates = List<Offer>(), in_use = List<Safeguard>()
  for finding in findings {
    if finding.status is :passed or finding.exceptions.is_empty() { continue }
    waivers = waivers_for(policy, policy.check(finding.check), laptop)
    candidates.append(offers_for(finding, waivers, now))
    in_use.append(safeguards_during(waivers, now, finding.deadline else now))
  }

  var offers = List<Offer>(), steps = List<Restore>()
  for candidate in take candidates {
    offers.push(candidate)
    match steps_for(offers, in_use, findings) {
      some(found) => steps = found
      none => _ = offers.pop()
    }
  }

  unconfirmed = offers
    .flat_map(offer => offer.safeguards)
    .filter(safeguard => safeguard.is_unconfirmed(now))
    .map(safeguard => safeguard.rule.check)
  Restorations { steps, unconfirmed }
}
