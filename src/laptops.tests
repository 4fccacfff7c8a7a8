import ./helpers { january }

fn span_of_fact(observed_at: Moment?) -> Span? {
  report = Report { reported_at: january(10), facts: Map() }
  report.fresh_span_of(Fact { value: :bool(true), observed_at }, 48h)
}

test "a fact is fresh from its report until it reaches the age limit" {
  span = span_of_fact(none) else panic("it has the date of its report")
  expect span.has(january(10)) and span.has(january(12) - 1us)
  expect not span.has(january(10) - 1us) and not span.has(january(12))
}

test "a new report doesn't refresh an old observation" {
  expect span_of_fact(january(9)) == Span { from: january(10), until: january(11) }
  expect span_of_fact(january(8)) is some(span) and not span.has(january(10))
}

test "a fact dated after its report is never fresh" {
  expect span_of_fact(each(january(10) + 1us, january(11))) is none
}

test "a laptop is read from JSON" {
  laptop = json.decode_strict<Laptop>(`
    {"id": "L1", "groups": ["staff"], "report": {"reported_at": "2027-01-10T01:00:00+01:00",
      "facts": {"firewall": {"value": true, "observed_at": "2027-01-09T00:00:00Z"}}}}
    `)
  report = laptop.report else panic("it has a report")
  expect report.reported_at == january(10)
  expect report.facts["firewall"] == Fact { value: :bool(true), observed_at: january(9) }
}

test "a laptop needs an id and its groups, but not a report" {
  expect json.decode_strict<Laptop>(`{"id": "L1", "groups": []}`).report is none
  expect json.decode_strict<Laptop>(
    each(`{"id": "L1"}`, `{"id": " ", "groups": []}`)
  ) fails json.Error { .. }
}
