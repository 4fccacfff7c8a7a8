// Works out which lapsed exceptions are worth restoring, and what that takes.
import ./covers { Cover }
import ./definitions { Definition, Rule }
import ./findings { Finding }
import ./laptops { Laptop, Name }
import ./policies { Policy }
import ./terms { could_cover, meets }
import ./values { Expectation, Value, strictest }
import ./waivers { Safeguard, Waiver, end_of_cover, waivers_for }

// One step toward having an exception cover a check again. It may ask for more than the exception
// does, so that the new value breaks nothing else.
pub data Restore { safeguard: Rule, exception: Name, covers: Name }

// Whether each value that this asks for meets its check's finding, unless that's the covered check.
internal spec fn Restore.keeps_rules(self, findings: [Finding]) -> Bool {
  if @safeguard.check != @covers
      and findings.first_where(found => found.check == @safeguard.check) is some(finding) {
    finding.expected is some(expected) and every value: Value {
      if meets(value, @safeguard.expected) { meets(value, expected) }
    }
  }
}

// Whether this exception's dates let it cover the check that has this id, from now on.
pub spec fn is_timely(
  definition: Definition,
  laptop: Laptop,
  exception: Name,
  covers: Name,
  now: Moment,
) -> Bool {
  any check in definition.checks {
    check.id == covers and could_cover(definition, laptop, check, now, exception)
  }
}

pub data Restorations {
  steps: List<Restore>,
  facts_needed: List<Name>,  // The steps rely on these facts, which are missing or aren't fresh.
}

// An exception that could cover its check again, if all of these safeguards held.
data Offer { exception: Name, covers: Name, safeguards: List<Safeguard> }

spec fn are_timely(offers: [Offer], definition: Definition, laptop: Laptop, now: Moment) -> Bool {
  every offer in offers {
    is_timely(definition, laptop, offer.exception, offer.covers, now)
  }
}

// The safeguards that hold, of the exceptions that cover some of this span.
fn safeguards_during(waivers: [Waiver], from: Moment, until: Moment) -> List<Safeguard> {
  waivers.filter(waiver => waiver.covers_some_of(from, until)).flat_map(waiver => waiver.safeguards)
}

// Restoring an exception has to cover the check from now on, and for longer than it already has. So
// one that hasn't started is only of use as a renewal, which also relies on those that it renews.
fn offers_for(finding: Finding, waivers: [Waiver], now: Moment) -> List<Offer> {
  claim every offer in result {
    offer.covers == finding.check and any waiver in waivers {
      waiver.id == offer.exception and now < waiver.period.until and every moment: Moment {
        if now <= moment < waiver.period.from { waivers.any(other => other.covers(moment)) }
      }
    }
  }

  covered_until = end_of_cover(waivers, now)
  safe_until = max(finding.deadline else now, now)
  waivers
    .filter(waiver => {
      waiver.has_lapsed()
        and waiver.period.from <= covered_until
        and waiver.period.until > safe_until
    })
    .map(waiver => Offer {
      exception: waiver.id,
      covers: finding.check,
      safeguards: waiver.safeguards + safeguards_during(waivers, now, waiver.period.from),
    })
}

// The finding whose own rules a step on this check has to meet. There's none for the check that the
// exception covers, since the point is to be let off those.
fn Offer.other_finding(self, check: Name, findings: [Finding]) -> read Finding? {
  if check == @covers { return none }
  findings.first_where(finding => finding.check == check)
}

// A safeguard that holds needs a step too, if the fix for its own check could break it.
fn Offer.needs_step(self, safeguard: Safeguard, findings: [Finding]) -> Bool {
  if not safeguard.holds() { return true }
  finding = @other_finding(safeguard.rule.check, findings) else return false
  not finding.unmet.is_empty()
    and finding.expected is some(fixed)
    and fixed.combined_with(safeguard.rule.expected) != fixed
}

// Asks for a value that meets the safeguard, its check's own rules and the other safeguards that
// are relied on. Returns none if there's no such value.
fn Offer.step(self, safeguard: Rule, relied_on: [Safeguard], findings: [Finding]) -> Restore? {
  claim if result is some(step) {
    step.exception == @exception and step.covers == @covers and step.keeps_rules(findings)
  }

  var wanted: List<Expectation> = [safeguard.expected]
  if @other_finding(safeguard.check, findings) is some(finding) {
    wanted.push(try finding.expected)
  }

  for other in relied_on {
    if other.rule.check == safeguard.check { wanted.push(other.rule.expected) }
  }

  Restore {
    safeguard: Rule { check: safeguard.check, expected: try strictest(wanted) },
    exception: @exception,
    covers: @covers,
  }
}

// Returns none if these offers can't all be taken without breaking a rule or a safeguard in use.
fn steps_for(offers: [Offer], in_use: [Cover], findings: [Finding]) -> List<Restore>? {
  claim if result is some(steps) {
    every step in steps {
      step.keeps_rules(findings) and any offer in offers {
        step.exception == offer.exception and step.covers == offer.covers
      }
    }
  }

  relied_on =
    in_use.flat_map(cover => cover.waiver.safeguards) + offers.flat_map(offer => offer.safeguards)
  var steps = List<Restore>()
  for offer in offers {
    for safeguard in offer.safeguards {
      if not offer.needs_step(safeguard, findings) { continue }
      steps.push_unique(try offer.step(safeguard.rule, relied_on, findings))
    }
  }

  steps
}

// Whether the check with this id has a finding whose value is bad, missing or unreadable.
pub spec fn needs_cover(findings: [Finding], check: Name) -> Bool {
  any finding in findings { finding.check == check and not finding.is_good() }
}

// A good value needs no exception, even if it's stale. If two exceptions can't both be restored,
// the first is offered.
pub fn restorations(
  policy: Policy,
  laptop: Laptop,
  findings: [Finding],
  in_use: [Cover],
  now: Moment,
) -> Restorations {
  claim every step in result.steps {
    step.keeps_rules(findings)
      and is_timely(policy.definition, laptop, step.exception, step.covers, now)
  }

  claim every step in result.steps { needs_cover(findings, step.covers) }

  var candidates = List<Offer>()
  for finding in findings {
    invariant are_timely(candidates, policy.definition, laptop, now)
    invariant every offer in candidates { needs_cover(findings, offer.covers) }

    if finding.is_good() or finding.exceptions.is_empty() { continue }
    waivers = waivers_for(policy, policy.own_check(finding.check), laptop)
    own = offers_for(finding, waivers, now)
    prove every offer in own {
      could_cover(policy.definition, laptop, policy.own_check(finding.check), now, offer.exception)
    }

    candidates.append(own)
  }

  var offers = List<Offer>(), steps = List<Restore>()
  for candidate in candidates {
    invariant are_timely(offers, policy.definition, laptop, now)
    invariant every offer in offers { needs_cover(findings, offer.covers) }

    offers.push(candidate)
    match steps_for(offers, in_use, findings) {
      some(found) => steps = found
      none => _ = offers.pop()
    }
  }

  facts_needed = offers
    .flat_map(offer => offer.safeguards)
    .filter(safeguard => not safeguard.evidence.is_fresh(now))
    .map(safeguard => safeguard.rule.check)
  Restorations { steps, facts_needed }
}
