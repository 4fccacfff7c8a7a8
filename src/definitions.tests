const valid = `
  {
    "groups": ["finance"],
    "checks": [
      {"id": "firewall", "title": "Firewall", "kind": "flag", "max_age_hours": 48},
      {"id": "lock", "title": "Lock", "kind": "number", "max_age_hours": 72},
      {"id": "os", "title": "OS", "kind": "version", "max_age_hours": 72}
    ],
    "baselines": [
      {"id": "company", "due": "2027-01-01T00:00:00Z",
       "rules": [{"check": "firewall", "expected": {"equals": true}}]},
      {"id": "money", "groups": ["finance"], "due": "2027-01-20T00:00:00Z",
       "rules": [{"check": "lock", "expected": {"between": [1, 5]}}]}
    ],
    "updates": [
      {"id": "patch", "check": "os", "version": "14.2",
       "released": "2027-01-03T00:00:00Z", "due": "2027-01-10T00:00:00Z"}
    ],
    "exceptions": [
      {"id": "EX-1", "laptop": "L1", "check": "firewall", "approved_by": "ann",
       "starts": "2027-02-01T00:00:00Z", "expires": "2027-03-01T00:00:00Z",
       "safeguards": [{"expected": {"at_most": 2}, "check":"lock"}]}
    ]
  }
  `

// What's wrong with a valid policy after one piece of its text is replaced.
fn problem_after(piece: Str, replacement: Str, policy: Str = valid) -> Text {
  require policy.count(piece) == 1

  json.decode_strict<Definition>(policy.replace(piece, replacement)).validate() catch e {
    return "{e}"
  }

  "none"
}

test "a valid policy is accepted" { expect problem_after("Firewall", "Fire wall") == "none" }

test "ids can't repeat" {
  expect problem_after(`"id": "lock"`, `"id": "firewall"`) == "the id firewall is used twice"
  expect problem_after(`"id": "money"`, `"id": "company"`) == "the id company is used twice"
}

test "a baseline can name only the policy's groups and checks" {
  expect problem_after(`["finance"], "due"`, `["finanse"], "due"`)
    == "money: there's no group finanse"
  expect problem_after(`"check": "lock"`, `"check": "look"`) == "money: there's no check look"
}

test "a rule has to suit its check, and be possible" {
  expect problem_after(`{"equals": true}`, `{"at_most": 1}`)
    == "company: what's expected of firewall doesn't suit a flag"
  expect problem_after("[1, 5]", "[5, 1]") == "money: no value could be what's expected of lock"
}

test "empty groups, an age limit of zero and a misspelled field are refused" {
  expect problem_after(`["finance"], "due"`, `[], "due"`).contains("can't be empty")
  expect problem_after("48", "0").contains("checks[0].max_age_hours")
  expect problem_after(`"money", "groups"`, `"money", "group"`).contains("group isn't allowed")
}

test "grace is a whole number of hours, from 1 up" {
  expect problem_after("48", `48, "grace_hours": 1`) == "none"
  expect problem_after("48", `48, "grace_hours": ` + each("0", "-1", "1.5"))
    .contains("checks[0].grace_hours")
}

test "an update needs its own id, a version check and a deadline that isn't before its release" {
  expect problem_after(`"patch"`, `"money"`) == "the id money is used twice"
  expect problem_after(`"patch",`, `"patch", "groups": ["x"],`) == "patch: there's no group x"
  expect problem_after(`"check": "os"`, `"check": "lock"`)
    == "patch: what's expected of lock doesn't suit a number"
  expect problem_after("14.2", "14.x").contains("must be numbers with dots")
  expect problem_after("01-03", "01-11") == "patch: it's due before it's released"
  expect problem_after("01-03", "01-10") == "none"
}

test "an exception needs an approver, dates in order, and checks that exist" {
  expect problem_after(`"ann"`, `""`).contains("can't be blank")
  expect problem_after("03-01", "02-01") == "EX-1: it has to start before it expires"
  expect problem_after(`"firewall", "approved_by"`, `"wall", "approved_by"`)
    == "EX-1: there's no check wall"
  expect problem_after(`"check":"lock"`, `"check":"look"`) == "EX-1: there's no check look"
}

const replacing = `
  {
    "groups": ["mac", "lab"],
    "checks": [
      {"id": "os", "title": "OS", "kind": "version", "max_age_hours": 72},
      {"id": "browser", "title": "Browser", "kind": "version", "max_age_hours": 72}
    ],
    "baselines": [
      {"id": "company", "due": "2026-12-01T00:00:00Z",
       "rules": [{"check": "os", "expected": {"min_version": "15.0"}}]}
    ],
    "updates": [
      {"id": "os-15.3", "check": "os", "version": "15.3", "replaces": ["os-15.2"],
       "released": "2027-01-05T00:00:00Z", "due": "2027-01-19T00:00:00Z"},
      {"id": "os-15.2", "check": "os", "version": "15.2",
       "released": "2026-12-28T00:00:00Z", "due": "2027-01-11T00:00:00Z"}
    ]
  }
  `

fn problem_replacing(ids: Str) -> Text { problem_after(`["os-15.2"]`, ids, replacing) }

test "an update can replace only other updates, wherever they're listed" {
  expect problem_replacing(each(`["os-15.2"]`, `["os-15.2", "os-15.2"]`, "[]")) == "none"
  expect problem_replacing(`["os-15.2", "os-15.9"]`)
    == "os-15.3: it can't replace os-15.9, which isn't an update"
  expect problem_replacing(`["company"]`)
    == "os-15.3: it can't replace company, which isn't an update"
  expect problem_replacing(`["os-15.3"]`)
    == "os-15.3: it can't replace os-15.3, which doesn't have a lower version"
}

const refusal = "os-15.3: it can't replace os-15.2, which "

test "a replaced update has the same check, a lower version and an earlier release" {
  expect problem_after(`"os", "version": "15.2"`, `"browser", "version": "15.2"`, replacing)
    == refusal + "is for another check"
  expect problem_after(`"15.2"`, each(`"15.3.0"`, `"15.10"`), replacing)
    == refusal + "doesn't have a lower version"
  expect problem_after("2026-12-28", each("2027-01-05", "2027-01-06"), replacing)
    == refusal + "isn't released earlier"
  expect problem_after("2026-12-28T00:00:00Z", "2027-01-04T23:59:59Z", replacing) == "none"
}

fn problem_with_groups(newer: Str, older: Str) -> Text {
  policy = replacing.replace(`"15.3",`, `"15.3", "groups": ` + newer + ",")
  problem_after(`"15.2",`, `"15.2", "groups": ` + older + ",", policy)
}

test "a replaced update has the same groups, in any order" {
  both = `["mac", "lab"]`
  expect problem_with_groups(both, each(`["lab", "mac"]`, `["mac", "lab", "mac"]`)) == "none"
  (some_groups, others) = each(("null", `["mac"]`), ("null", both), (`["mac"]`, both))
  expect problem_with_groups(some_groups, others) == refusal + "is for other groups"
  expect problem_with_groups(others, some_groups) == refusal + "is for other groups"
}
