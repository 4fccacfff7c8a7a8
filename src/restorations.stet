// Works out which lapsed exceptions are worth restoring, and what that takes.
import ./definitions { Rule }
import ./findings { Finding }
import ./laptops { Laptop, Name }
import ./policies { Policy }
import ./waivers { Safeguard, Waiver, end_of_cover, waivers_for }

// One step toward having an exception cover a check again.
pub data Restore { safeguard: Rule, exception: Name, covers: Name }

// An exception that could cover its check again, if all of these safeguards held.
data Offer { exception: Name, covers: Name, safeguards: List<Safeguard> }

// Restoring an exception has to cover the check from now on, and for longer than it already has. So
// one that hasn't started is only of use as the renewal of another.
fn offers_for(finding: Finding, waivers: [Waiver], now: Moment) -> List<Offer> {
  covered_until = end_of_cover(waivers, now)
  safe_until = max(finding.deadline else now, now)
  waivers
    .filter(waiver => {
      waiver.has_lapsed()
        and waiver.period.from <= covered_until
        and waiver.period.until > safe_until
    })
    .map(waiver => Offer {
      exception: waiver.id,
      covers: finding.check,
      safeguards: waiver.safeguards,
    })
}

fn Offer.steps(self) -> List<Restore> {
  @safeguards
    .filter(safeguard => not safeguard.holds())
    .map(safeguard => Restore { safeguard: safeguard.rule, exception: @exception, covers: @covers })
}

pub fn restorations(
  policy: Policy,
  laptop: Laptop,
  findings: [Finding],
  now: Moment,
) -> List<Restore> {
  var offers = List<Offer>()
  for finding in findings {
    if finding.status is :passed or finding.exceptions.is_empty() { continue }
    offers.append(
      offers_for(finding, waivers_for(policy, policy.check(finding.check), laptop), now)
    )
  }

  offers.flat_map(offer => offer.steps())
}
