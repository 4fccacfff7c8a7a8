import ./assessments { assess }
import ./definitions { Baseline, Check, Definition, Exception, Rule }
import ./helpers {
  exception_for, firewall_exception, january, lock_exception, lock_within, march, noon, office,
  os_update, reporting, vpn, vpn_on,
}
import ./laptops { Laptop, Name }

fn notice_for(take definition: Definition, laptop: Laptop) -> Text {
  policy = Policy(definition)
  notice(policy, assess(policy, laptop, january(10))).trim_end()
}

test "a laptop in grace is told what to do, how and by when" {
  var definition = office()
  definition.checks[1].advice = "Look in Settings."
  expect notice_for(definition, reporting(10, `{"firewall": true, "lock": 9}`, ["travel"])) == """
    L1: in grace
      Next deadline: 2027-01-20 00:00 UTC, for Lock
      Next report needed before 2027-01-11 00:00 UTC
      To do:
        1. Before 2027-01-20 00:00 UTC: Set Lock to at most 5.
           Look in Settings.
      Checks:
        passed    Firewall: true
        in grace  Lock: 9
                  road needs at most 5, due 2027-01-20 00:00 UTC
    """
}

test "a blocked laptop is told which deadlines it missed, and why its exception lapsed" {
  definition = Definition {
    ..office(),
    updates: [os_update("14.2", 1, 5)],
    exceptions: [lock_exception("EX-1", 1, 15)],
  }

  expect notice_for(definition, reporting(10, `{"lock": 60, "os": "14.1"}`, ["finance"])) == """
    L1: blocked
      Missed deadline: 2027-01-01 00:00 UTC, for Lock
      To do:
        1. Overdue: Set Firewall to true, so that EX-1 can cover Lock.
        2. Overdue: Set Lock to at most 15.
           Or do step 1 instead, to be covered by EX-1.
        3. Overdue: Update OS to 14.2 or later.
        4. Now: Send a fresh report that includes Firewall.
      Checks:
        unknown   Firewall: not reported
        overdue   Lock: 60
                  money needs at most 15, due 2027-01-01 00:00 UTC
                  exception EX-1 has lapsed: it needs Firewall to be true
        overdue   OS: "14.1"
                  os-14.2 needs 14.2 or later, due 2027-01-05 00:00 UTC
    """
}

test "a fix that could end an exception says how to keep it, or that there's no way to" {
  (shortest, warning) = each(
    (3, "To keep EX-1, which covers Firewall, set it to between 3 and 5."),
    (8, "This ends EX-1, which covers Firewall, so fix both at once."),
  )
  exception = firewall_exception("EX-1", [Rule { check: "lock", expected: :at_least(shortest) }])
  laptop = reporting(10, `{"firewall": false, "lock": 9}`, ["travel"])
  expect notice_for(Definition { ..office(), exceptions: [exception] }, laptop).lines()[3..7] == [
    "  To do:",
    "    1. Before 2027-01-20 00:00 UTC: Set Lock to at most 5.",
    "       {warning}",
    "    2. Before 2027-01-25 00:00 UTC: Set Firewall to true.",
  ]
}

// Only the firewall is needed, and L1 has these exceptions for it, each with its safeguards.
fn excepting(exceptions: [(Name, List<Rule>)]) -> Definition {
  Definition {
    ..office(),
    checks: office().checks + [vpn()],
    exceptions: exceptions.map(((id, safeguards)) => firewall_exception(id, safeguards)),
  }
}

fn new_os() -> Rule { os_update("3", 1, 1).rule() }

const all_wrong = `{"firewall": false, "vpn": false, "lock": 10, "os": "1"}`

// The list of fixes, without its margin.
fn to_do(notice: Str) -> Text {
  (_, rest) = notice.cut_text("  To do:\n")
  (list, _) = (rest else "").cut_text("  Checks:")
  list.lines().map(line => line.trim_prefix("    ")).join("\n")
}

test "a check's own fix says which steps will do instead, for each exception that's offered" {
  definition = excepting([("E1", [vpn_on(), lock_within(5)]), ("E2", [new_os()])])
  text = notice_for(definition, reporting(10, all_wrong))
  expect text.starts_with("L1: blocked") and to_do(text) == """
    1. Overdue: Set VPN to true, so that E1 can cover Firewall.
    2. Overdue: Set Lock to at most 5, so that E1 can cover Firewall.
    3. Overdue: Update OS to 3 or later, so that E2 can cover Firewall.
    4. Overdue: Set Firewall to true.
       Or do steps 1 and 2 instead, to be covered by E1.
       Or do step 3 instead, to be covered by E2.
    """
}

test "three steps are listed with a comma" {
  definition = excepting([("E1", [vpn_on(), lock_within(5), new_os()])])
  expect to_do(notice_for(definition, reporting(10, all_wrong)))
    .ends_with("Or do steps 1, 2 and 3 instead, to be covered by E1.")
}

test "the steps that will do instead come after a fix's warnings and advice" {
  var definition = excepting([("E1", [vpn_on()])])
  definition.checks[0].advice = "Look in Settings."
  definition.exceptions.push(Exception {
    ..lock_exception("E2", 1, 25),
    safeguards: [Rule { check: "firewall", expected: :equals(false) }],
  })

  expect to_do(notice_for(definition, reporting(10, all_wrong, ["travel"]))) == """
    1. Overdue: Set VPN to true, so that E1 can cover Firewall.
    2. Overdue: Set Firewall to true.
       This ends E2, which covers Lock, so fix both at once.
       Look in Settings.
       Or do step 1 instead, to be covered by E1.
    3. Before 2027-01-25 00:00 UTC: Set Lock to at most 5.
    """
}

test "only a fix that sets or updates the check has steps that will do instead" {
  var definition = excepting([("E1", [vpn_on()])])
  text = notice_for(definition, reporting(10, `{"vpn": false}`))
  expect text.starts_with("L1: unknown") and to_do(text) == """
    1. Now: Set VPN to true, so that E1 can cover Firewall.
    2. Now: Send a fresh report that includes Firewall.
    """

  rule = Rule { check: "firewall", expected: :equals(false) }
  definition.baselines.push(Baseline { id: "lab", due: january(2), rules: [rule] })
  expect to_do(notice_for(definition, reporting(10, all_wrong))) == """
    1. Overdue: Set VPN to true, so that E1 can cover Firewall.
    2. Overdue: Ask IT about Firewall, since its rules contradict each other: company, lab.
    """
}

fn vpn_among(choices: [Text]) -> Rule { Rule { check: "vpn", expected: :one_of(copy choices) } }

// From January 10, the VPN has to be one of `allowed`. Until March, E1, E2 and E3 cover the first
// of Firewall, Antivirus and Disk, each while the VPN is legacy or one of its list in `keeping`.
fn leaving_legacy(allowed: [Text], keeping: [List<Text>]) -> Definition {
  var definition = Definition {
    checks: [Check { id: "vpn", title: "VPN", kind: :choice, max_age_hours: 72 }],
    baselines: [
      Baseline { id: "company", due: january(1), rules: [] },
      Baseline { id: "new-vpn", due: january(10), rules: [vpn_among(allowed)] },
    ],
  }

  for index, choices in keeping {
    id = ["Firewall", "Antivirus", "Disk"][index]
    definition.checks.push(Check { id, title: id, kind: :flag, max_age_hours: 72 })
    definition.baselines[0].rules.push(Rule { check: id, expected: :equals(true) })
    safeguard = vpn_among(choices + ["legacy"])
    definition.exceptions.push(exception_for(id, "E{index + 1}", january(1), march(1), [safeguard]))
  }

  definition
}

// L1's notice on January 7, when its flags are all off.
fn notice_on_vpn(definition: Definition, vpn: Str = "legacy") -> Text {
  values = `{"Firewall": false, "Antivirus": false, "Disk": false, "vpn": "VPN"}`
  policy = Policy(definition)
  notice(policy, assess(policy, reporting(7, values.replace("VPN", vpn)), noon(7)))
}

const no_value =
  "No value keeps all of these. Fix each check that loses its exception at the same time."

test "a fix that can keep either of two exceptions, but not both, says so" {
  text = notice_on_vpn(leaving_legacy(["tunnel", "proxy"], [["tunnel"], ["proxy"]]))
  expect text.starts_with("""
    L1: in grace
      Next deadline: 2027-01-10 00:00 UTC, for VPN
      Next report needed before 2027-01-10 00:00 UTC
    """)
  expect to_do(text) == """
    1. Before 2027-01-10 00:00 UTC: Set VPN to tunnel or proxy.
       To keep E1, which covers Firewall, set it to tunnel.
       To keep E2, which covers Antivirus, set it to proxy.
       {no_value}
    2. Before 2027-03-01 00:00 UTC: Set Firewall to true.
    3. Before 2027-03-01 00:00 UTC: Set Antivirus to true.
    """
}

test "an exception that the fix has to end doesn't count against keeping the others" {
  expect to_do(notice_on_vpn(leaving_legacy(["tunnel", "proxy"], [["tunnel"], []]))).lines()[1..4]
    == [
      "   To keep E1, which covers Firewall, set it to tunnel.",
      "   This ends E2, which covers Antivirus, so fix both at once.",
      "2. Before 2027-03-01 00:00 UTC: Set Firewall to true.",
    ]
}

test "it says so too if any two of three can be kept" {
  allowed: List<Text> = ["tunnel", "proxy", "mesh"]
  var keeping: List<List<Text>> = [["tunnel", "mesh"], ["proxy", "mesh"]]
  expect not notice_on_vpn(leaving_legacy(allowed, keeping)).contains("No value")
  keeping.push(["tunnel", "proxy"])
  expect to_do(notice_on_vpn(leaving_legacy(allowed, keeping))).lines()[1..5] == [
    "   To keep E1, which covers Firewall, set it to tunnel or mesh.",
    "   To keep E2, which covers Antivirus, set it to proxy or mesh.",
    "   To keep E3, which covers Disk, set it to tunnel or proxy.",
    "   {no_value}",
  ]
}

test "that line comes after the other warnings, and before the advice" {
  var definition = leaving_legacy(["tunnel", "proxy"], [["tunnel"], ["proxy"], []])
  definition.checks[0].advice = "Look in Settings."
  expect to_do(notice_on_vpn(definition)).lines()[3..6] == [
    "   This ends E3, which covers Disk, so fix both at once.",
    "   {no_value}",
    "   Look in Settings.",
  ]
}

// Each number from 0 to 7 gives another set of VPNs.
fn some_vpns(number: Int) -> List<Text> {
  var vpns = List<Text>()
  for bit, vpn in ["tunnel", "proxy", "mesh"] {
    if ((number >> bit) & 1) == 1 { vpns.push(vpn) }
  }

  vpns
}

// This finds out what each value does by reporting it, and not from the fix's risks.
fn expect_warnings_to_be_enough(allowed: [Text], keeping: [List<Text>]) {
  definition = leaving_legacy(allowed, keeping)
  text = notice_on_vpn(definition)
  outcomes = allowed.map(vpn => notice_on_vpn(definition, vpn))
  offered = ["E1", "E2", "E3"].filter(id => text.contains("To keep {id}"))
  can_keep_all = outcomes.any(after => offered.all(id => after.contains("{id} is active")))
  expect text.count(no_value) == if can_keep_all { 0 } else { 1 }

  // A fix that's bound to block the laptop says that other checks have to be fixed with it.
  expect outcomes.all(after => after.starts_with("L1: blocked"))
    == (text.contains("fix both at once") or text.contains(no_value))
}

test "a fix's warnings never promise more than one of its values can keep" {
  for allowed in 1..8 {
    for number in 0..512 {
      keeping = [number % 8, number / 8 % 8, number / 64].map(some_vpns)
      expect_warnings_to_be_enough(some_vpns(allowed), keeping)
    }
  }
}

test "a good value that's stale needs just a fresh report, though its exception has lapsed" {
  laptop = reporting(6, `{"firewall": true, "vpn": false}`)
  expect notice_for(excepting([("E1", [vpn_on()])]), laptop) == """
    L1: unknown
      To do:
        1. Now: Send a fresh report that includes Firewall.
      Checks:
        unknown   Firewall: true (stale)
                  exception E1 has lapsed: it needs VPN to be true
    """
}

test "each state of an exception is explained" {
  (reported, starts, expires, words) = each(
    (10, 1, 15, "is active until 2027-01-15 00:00 UTC"),
    (10, 11, 15, "hasn't started yet"),
    (10, 1, 9, "expired at 2027-01-09 00:00 UTC"),
    (8, 1, 15, "can't be confirmed without a fresh report"),
  )
  definition = Definition { ..office(), exceptions: [lock_exception("EX-1", starts, expires)] }
  laptop = reporting(reported, `{"firewall": true, "lock": 60}`, ["finance"])
  expect notice_for(definition, laptop).ends_with("exception EX-1 {words}")
}

test "an exception that hasn't started isn't called lapsed, whatever its safeguards" {
  definition = Definition { ..office(), exceptions: [lock_exception("EX-1", 14, 20)] }
  expect notice_for(definition, reporting(10, `{"firewall": false, "lock": 60}`, ["finance"]))
    .ends_with("exception EX-1 hasn't started yet, and will need Firewall to be true")
}

test "a value that isn't fresh is marked" {
  expect notice_for(office(), reporting(2, `{"firewall": true}`)).ends_with("true (stale)")
  expect notice_for(office(), reporting(10, `{"firewall": 1}`)).ends_with("1 (unreadable)")
}

test "a conflict names its baselines" {
  var definition = office()
  rule = Rule { check: "firewall", expected: :equals(false) }
  definition.baselines.push(Baseline { id: "lab", due: january(2), rules: [rule] })
  expect notice_for(definition, reporting(10, `{"firewall": true}`))
    .contains("Ask IT about Firewall, since its rules contradict each other: company, lab.")
}

test "a laptop that nothing covers is told so, and can't forge a line" {
  laptop = Laptop { id: "L1: compliant\nL2", groups: ["x"] }
  expect notice_for(Definition { ..office(), baselines: [] }, laptop) == """
    L1: compliant\u{fffd}L2: unknown
      The policy has no group x.
      No check applies to this laptop.
      To do:
        1. Now: Ask IT to review this laptop's groups.
    """
}

test "expectations and times in words" {
  expect wording(:at_least(12)) == "at least 12" and wording(:between(1, 5)) == "between 1 and 5"
  expect wording(:one_of(["wpa2", "wpa3"])) == "wpa2 or wpa3"
  expect when(january(2) + 9h + 5m + 59s) == "2027-01-02 09:05 UTC"
}
