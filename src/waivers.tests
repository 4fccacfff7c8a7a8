import ./definitions { Definition }
import ./helpers { january, lock, lock_exception, office, reporting }

fn waiver(exception: Exception, laptop: Laptop) -> Waiver {
  Waiver(Policy(Definition { ..office(), exceptions: [exception] }), exception, lock(), laptop)
}

test "an exception is active from its start until just before it expires" {
  tested = waiver(lock_exception("EX-1", 10, 11), reporting(10, `{"firewall": true}`))
  expect tested.state(january(10) - 1us) == :not_started
  expect tested.state(each(january(10), january(11) - 1us)) == :active
  expect tested.state(january(11)) == :expired
}

test "it lapses if a safeguard fails, is left out or can't be read" {
  exception = lock_exception("EX-1", 1, 20)
  values = each(`{"firewall": false}`, `{}`, `{"firewall": 1}`)
  review = waiver(exception, reporting(each(2, 10), values)).review(january(10))
  expect review.state == :lapsed and review.failed_safeguards == exception.safeguards
}

test "every safeguard has to hold" {
  var exception = lock_exception("EX-1", 1, 20)
  exception.safeguards.push(Rule { check: "lock", expected: :at_most(60) })
  expect waiver(exception, reporting(10, `{"firewall": true, "lock": 60}`)).is_active(january(10))
  expect waiver(exception, reporting(10, `{"firewall": true, "lock": 61}`)).has_lapsed()
}

test "a safeguard goes stale by its own age limit" {
  review =
    waiver(lock_exception("EX-1", 1, 20), reporting(10, `{"firewall": true}`)).review(january(12))
  expect review.state == :unconfirmed and review.unconfirmed_safeguards == ["firewall"]
}

test "an exception without safeguards still needs a fresh report" {
  exception = Exception { ..lock_exception("EX-1", 1, 20), safeguards: [] }
  expect waiver(exception, reporting(10, `{}`)).state(january(12)) == :active
  expect waiver(exception, reporting(10, `{}`)).state(january(13)) == :unconfirmed
  expect waiver(exception, Laptop { id: "L1", groups: [] }).state(january(10)) == :unconfirmed
}

test "cover runs on through renewals in any order, and stops at a gap" {
  laptop = reporting(3, `{"firewall": true}`)
  waivers = [(21, 30), (9, 20), (1, 9), (2, 4)].map(
    ((starts, expires)) => waiver(lock_exception("EX", starts, expires), laptop)
  )
  expect end_of_cover(waivers, january(3)) == january(20)
  expect end_of_cover(waivers, january(20)) == january(20)
}
