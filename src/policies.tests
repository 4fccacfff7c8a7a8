import ./helpers { firewall, january, lock, lock_exception, office }

fn sources(check: Check, groups: List<Name>) -> List<Name> {
  Policy(office())
    .demands_on(check, Laptop { id: "L1", groups }, january(1))
    .map(demand => demand.source)
}

test "a baseline without groups is for every laptop" {
  expect sources(firewall(), []) == ["company"]
  expect sources(firewall(), ["finance"]) == ["company"]
}

test "a laptop gets the rules of all its groups, once each" {
  expect sources(lock(), []) == []
  expect sources(lock(), ["travel"]) == ["road"]
  expect sources(lock(), ["travel", "finance", "travel"]) == ["money", "road"]
}

test "a baseline can shorten an age limit, but not lengthen it" {
  policy = Policy(office())
  traveler = Laptop { id: "L1", groups: ["travel"] }
  expect policy.max_age(firewall(), Laptop { id: "L1", groups: ["finance"] }) == 48h
  expect policy.max_age(firewall(), traveler) == 24h
  expect policy.max_age(Check { ..firewall(), max_age_hours: 2 }, traveler) == 2h
}

test "an invalid definition doesn't become a policy" {
  expect Policy(Definition { ..office(), groups: [] }) fails :unknown_group("money", "finance")
}

test "an exception is only for its own laptop and check" {
  exception = lock_exception("EX-1", 1, 9)
  policy = Policy(Definition { ..office(), exceptions: [exception] })
  expect policy.exceptions_for(lock(), Laptop { id: "L1", groups: [] }) == [exception]
  expect policy.exceptions_for(lock(), Laptop { id: "L2", groups: [] }) == []
  expect policy.exceptions_for(firewall(), Laptop { id: "L1", groups: [] }) == []
}

test "two exceptions can't have one id" {
  exceptions: List<Exception> = [lock_exception("EX-1", 1, 9), lock_exception("EX-1", 9, 12)]
  expect Policy(Definition { ..office(), exceptions }) fails :repeated_id("EX-1")
}

test "looking up a check says when there's no such check" {
  policy = Policy(office())
  expect policy.check("firewall") == firewall() and policy.check("bluetooth") is none
}
