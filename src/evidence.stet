// What a laptop's latest report, or else its record, says about one check.
import json { Json }
import ./definitions { Check }
import ./laptops { Laptop, Span }
import ./policies { Policy }
import ./terms { has_fresh_value, reported_value }
import ./values { Expectation, Value }

pub type Evidence =
  | missing
  | unreadable
  | misdated(Value)
  | dated(Value, fresh: Span)
  | kept(Value)  // This is from the record, so it's never fresh.

pub type Freshness =
  | fresh
  | stale
  | misdated  // The report is dated in the future, or the fact is dated after the report.
  | missing
  | unreadable  // The value isn't of the check's kind.

pub Freshness is Json

pub fn gather(policy: Policy, check: Check, laptop: Laptop) -> Evidence {
  claim result.value() == reported_value(laptop, check)
  claim every now: Moment {
    result.is_fresh(now) == has_fresh_value(policy.definition, laptop, check, now)
  }

  report = laptop.report else return :missing
  fact = report.facts.get(check.id) else return :missing
  value = check.kind.read(fact.value) else return :unreadable
  fresh = report.fresh_span_of(fact, policy.max_age(check, laptop)) else return :misdated(value)
  :dated(value, fresh)
}

pub fn Evidence.value(self) -> read Value? {
  match self {
    :dated(value, _) | :misdated(value) | :kept(value) => value
    :missing | :unreadable => none
  }
}

// A bad value counts against a laptop whatever its date, or going silent would lift a block.
pub fn Evidence.breaks(self, expected: Expectation) -> Bool {
  @value() is some(value) and not expected.is_met_by(value)
}

pub fn Evidence.meets(self, expected: Expectation) -> Bool {
  @value() is some(value) and expected.is_met_by(value)
}

pub fn Evidence.is_fresh(self, now: Moment) -> Bool { self is :dated(_, fresh) and fresh.has(now) }

pub fn Evidence.stale_at(self) -> Moment? {
  if self is :dated(_, fresh) { fresh.until } else { none }
}

pub fn Evidence.freshness(self, now: Moment) -> Freshness {
  match self {
    :dated(_, fresh) if fresh.has(now) => :fresh
    :dated(_, fresh) if fresh.from <= now => :stale
    :kept(_) => :stale
    :dated(_, _) | :misdated(_) => :misdated
    :missing => :missing
    :unreadable => :unreadable
  }
}
