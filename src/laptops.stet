// A laptop, its latest report, and how long that report can be believed.
import json { Json }

pub type Name = Text where not it.is_blank(), "can't be blank"

pub data Laptop {
  id: Name,
  groups: List<Name>,
  report: Report? = none,  // This is none if the laptop has never reported.
}

pub data Report { reported_at: Moment, facts: Map<Text, Fact> }

pub data Fact {
  value: json.Tree,
  observed_at: Moment? = none,  // This is given if the value was measured before the report.
}

pub Laptop is Json

internal fn Laptop.fact(self, name: Str) -> read Fact? { (try @report).facts.get(name) }

// The moments from `from`, up to but not including `until`. It's empty unless `until` is later.
pub data Span { from: Moment, until: Moment }

pub fn Span.has(self, moment: Moment) -> Bool { @from <= moment < @until }

// When this report is fresh.
internal fn Report.fresh_span(self, max_age: Duration) -> Span {
  Span { from: @reported_at, until: @reported_at + max_age }
}

// When one of this report's facts is fresh. It's none for a fact that's dated after its own report,
// since a wrong clock could otherwise keep an old value fresh for years.
internal fn Report.fresh_span_of(self, fact: Fact, max_age: Duration) -> Span? {
  observed_at = fact.observed_at else @reported_at
  if observed_at > @reported_at { return none }
  Span { from: @reported_at, until: observed_at + max_age }
}
