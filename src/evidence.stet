// What a laptop's latest report says about one check.
import json { Json }
import ./definitions { Check }
import ./laptops { Laptop, Span }
import ./values { Expectation, Value }

pub type Evidence = missing | unreadable | misdated(Value) | dated(Value, fresh: Span)

pub type Freshness =
  | fresh
  | stale
  | misdated  // The report is dated in the future, or the fact is dated after the report.
  | missing
  | unreadable  // The value isn't of the check's kind.

pub Freshness is Json

pub fn gather(laptop: Laptop, check: Check, max_age: Duration) -> Evidence {
  report = laptop.report else return :missing
  fact = report.facts.get(check.id) else return :missing
  value = check.kind.read(fact.value) else return :unreadable
  fresh = report.fresh_span_of(fact, max_age) else return :misdated(value)
  :dated(value, fresh)
}

// A bad value counts against a laptop whatever its date, or going silent would lift a block.
pub fn Evidence.breaks(self, expected: Expectation) -> Bool {
  match self {
    :dated(value, _) | :misdated(value) => not expected.is_met_by(value)
    :missing | :unreadable => false
  }
}

pub fn Evidence.meets(self, expected: Expectation) -> Bool {
  match self {
    :dated(value, _) | :misdated(value) => expected.is_met_by(value)
    :missing | :unreadable => false
  }
}

pub fn Evidence.is_fresh(self, now: Moment) -> Bool { self is :dated(_, fresh) and fresh.has(now) }

pub fn Evidence.stale_at(self) -> Moment? {
  if self is :dated(_, fresh) { fresh.until } else { none }
}

pub fn Evidence.freshness(self, now: Moment) -> Freshness {
  match self {
    :dated(_, fresh) if fresh.has(now) => :fresh
    :dated(_, fresh) if fresh.from <= now => :stale
    :dated(_, _) | :misdated(_) => :misdated
    :missing => :missing
    :unreadable => :unreadable
  }
}
