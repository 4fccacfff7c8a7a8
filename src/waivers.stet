// Tests an exception's safeguards against a laptop's report.
//
// A safeguard is tested on the reported value alone. No exception or grace can stand in for it, so
// two exceptions can't hold each other up.
import json { Json }
import ./definitions { Check, Exception, Rule }
import ./evidence { Evidence, gather }
import ./laptops { Laptop, Name, Span }
import ./policies { Policy }
import ./terms {
  has_cover, has_fresh_report, has_fresh_safeguards, is_exception_for, is_excused, is_in_force,
}

// An exception, with what the laptop's report shows about it.
pub data Waiver {
  id: Name,
  period: Span,
  report_fresh: Span?,  // Even an exception without safeguards needs a fresh report.
  safeguards: List<Safeguard>,
}

pub data Safeguard { rule: Rule, evidence: Evidence }

pub type State =
  | active
  | not_started
  | expired
  | lapsed       // A safeguard has failed, or isn't in the report.
  | unconfirmed  // Its safeguards held when they were last seen, but that isn't fresh.

// What a finding says about an exception.
pub data Review {
  id: Name,
  state: State,
  expires: Moment,
  failed_safeguards: List<Rule>,
  unconfirmed_safeguards: List<Name>,
}

pub Review is Json

fn examine(policy: Policy, rule: Rule, laptop: Laptop) -> Safeguard {
  Safeguard { rule, evidence: gather(policy, policy.own_check(rule.check), laptop) }
}

// Whether this has that exception's id and safeguards.
pub spec fn Waiver.is_for(self, exception: Exception) -> Bool {
  opaque
  @id == exception.id and every rule in exception.safeguards {
    any safeguard in @safeguards { safeguard.rule == rule }
  }
}

pub fn Waiver.new(policy: Policy, exception: Exception, check: Check, laptop: Laptop) -> Waiver {
  claim result.is_for(exception)
  claim every now: Moment {
    result.covers(now) == is_in_force(policy.definition, laptop, exception, now)
  }

  claim every now: Moment {
    result.is_active(now)
      == (is_in_force(policy.definition, laptop, exception, now)
        and has_fresh_safeguards(policy.definition, laptop, exception, now)
        and has_fresh_report(policy.definition, laptop, check, now))
  }

  max_age = policy.max_age(check, laptop)
  Waiver {
    id: exception.id,
    period: Span { from: exception.starts, until: exception.expires },
    report_fresh: laptop.report.map(report => report.fresh_span(max_age)),
    safeguards: exception.safeguards.map(rule => examine(policy, rule, laptop)),
  }
}

// These include the ones that have expired or haven't started.
pub fn waivers_for(policy: Policy, check: Check, laptop: Laptop) -> List<Waiver> {
  claim every now: Moment {
    result.any(waiver => waiver.covers(now)) == has_cover(policy.definition, laptop, check, now)
  }

  claim every now: Moment {
    result.any(waiver => waiver.is_active(now)) == is_excused(policy.definition, laptop, check, now)
  }

  claim every waiver in result {
    any exception in policy.definition.exceptions {
      is_exception_for(exception, laptop, check)
        and exception.id == waiver.id
        and waiver.period == Span { from: exception.starts, until: exception.expires }
    }
  }

  claim every now: Moment {
    every exception in policy.definition.exceptions {
      if is_exception_for(exception, laptop, check)
          and is_in_force(policy.definition, laptop, exception, now) {
        any waiver in result { waiver.is_for(exception) and waiver.covers(now) }
      }
    }
  }

  policy.exceptions_for(check, laptop).map(exception => Waiver(policy, exception, check, laptop))
}

pub fn Safeguard.holds(self) -> Bool { @evidence.meets(@rule.expected) }

fn Safeguard.is_unconfirmed(self, now: Moment) -> Bool { @holds() and not @evidence.is_fresh(now) }

pub fn Waiver.has_lapsed(self) -> Bool { not @safeguards.all(safeguard => safeguard.holds()) }

// Whether it keeps the laptop from being blocked. That takes no fresh report, since a laptop that's
// only been switched off is unknown and not blocked.
pub fn Waiver.covers(self, moment: Moment) -> Bool { @period.has(moment) and not @has_lapsed() }

pub fn Waiver.covers_some_of(self, from: Moment, until: Moment) -> Bool {
  max(@period.from, from) < min(@period.until, until) and not @has_lapsed()
}

// Whether it makes the check count as compliant.
pub fn Waiver.is_active(self, moment: Moment) -> Bool {
  @covers(moment)
    and @report_fresh is some(fresh)
    and fresh.has(moment)
    and @safeguards.all(safeguard => safeguard.evidence.is_fresh(moment))
}

// The moments at which it could start or stop covering, or stop being active.
pub fn Waiver.turning_points(self) -> List<Moment> {
  var moments = @safeguards.filter_map(safeguard => safeguard.evidence.stale_at())
  if @report_fresh is some(fresh) { moments.push(fresh.until) }
  moments + [@period.from, @period.until]
}

fn Waiver.state(self, now: Moment) -> State {
  if now >= @period.until { return :expired }
  if now < @period.from { return :not_started }
  if @has_lapsed() { return :lapsed }
  if @is_active(now) { :active } else { :unconfirmed }
}

pub fn Waiver.review(self, now: Moment) -> Review {
  Review {
    id: @id,
    state: @state(now),
    expires: @period.until,
    failed_safeguards: @safeguards
      .filter(safeguard => not safeguard.holds())
      .map(safeguard => safeguard.rule),
    unconfirmed_safeguards: @safeguards
      .filter(safeguard => safeguard.is_unconfirmed(now))
      .map(safeguard => safeguard.rule.check),
  }
}

// The first moment from `start` on that none of these covers. A renewal that leaves no gap carries
// the cover on.
pub fn end_of_cover(waivers: [Waiver], start: Moment) -> Moment {
  claim result >= start and not waivers.any(waiver => waiver.covers(result))
  claim every moment: Moment {
    if start <= moment < result { waivers.any(waiver => waiver.covers(moment)) }
  }

  var end = start
  while waivers.first_where(waiver => waiver.covers(end)) is some(waiver) {
    end = waiver.period.until
  }

  end
}
