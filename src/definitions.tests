const valid = `
  {
    "groups": ["finance"],
    "checks": [
      {"id": "firewall", "title": "Firewall", "kind": "flag", "max_age_hours": 48},
      {"id": "lock", "title": "Lock", "kind": "number", "max_age_hours": 72},
      {"id": "os", "title": "OS", "kind": "version", "max_age_hours": 72}
    ],
    "baselines": [
      {"id": "company", "due": "2027-01-01T00:00:00Z",
       "rules": [{"check": "firewall", "expected": {"equals": true}}]},
      {"id": "money", "groups": ["finance"], "due": "2027-01-20T00:00:00Z",
       "rules": [{"check": "lock", "expected": {"between": [1, 5]}}]}
    ],
    "updates": [
      {"id": "patch", "check": "os", "version": "14.2",
       "released": "2027-01-03T00:00:00Z", "due": "2027-01-10T00:00:00Z"}
    ],
    "exceptions": [
      {"id": "EX-1", "laptop": "L1", "check": "firewall", "approved_by": "ann",
       "starts": "2027-02-01T00:00:00Z", "expires": "2027-03-01T00:00:00Z",
       "safeguards": [{"expected": {"at_most": 2}, "check":"lock"}]}
    ]
  }
  `

// What's wrong with the valid policy after one piece of its text is replaced.
fn problem_after(piece: Str, replacement: Str) -> Text {
  require valid.count(piece) == 1

  json.decode_strict<Definition>(valid.replace(piece, replacement)).validate() catch e {
    return "{e}"
  }

  "none"
}

test "a valid policy is accepted" { expect problem_after("Firewall", "Fire wall") == "none" }

test "ids can't repeat" {
  expect problem_after(`"id": "lock"`, `"id": "firewall"`) == "the id firewall is used twice"
  expect problem_after(`"id": "money"`, `"id": "company"`) == "the id company is used twice"
}

test "a baseline can name only the policy's groups and checks" {
  expect problem_after(`["finance"], "due"`, `["finanse"], "due"`)
    == "money: there's no group finanse"
  expect problem_after(`"check": "lock"`, `"check": "look"`) == "money: there's no check look"
}

test "a rule has to suit its check, and be possible" {
  expect problem_after(`{"equals": true}`, `{"at_most": 1}`)
    == "company: what's expected of firewall doesn't suit a flag"
  expect problem_after("[1, 5]", "[5, 1]") == "money: no value could be what's expected of lock"
}

test "empty groups, an age limit of zero and a misspelled field are refused" {
  expect problem_after(`["finance"], "due"`, `[], "due"`).contains("can't be empty")
  expect problem_after("48", "0").contains("checks[0].max_age_hours")
  expect problem_after(`"money", "groups"`, `"money", "group"`).contains("group isn't allowed")
}

test "grace is a whole number of hours, from 1 up" {
  expect problem_after("48", `48, "grace_hours": 1`) == "none"
  expect problem_after("48", `48, "grace_hours": ` + each("0", "-1", "1.5"))
    .contains("checks[0].grace_hours")
}

test "an update needs its own id, a version check and a deadline that isn't before its release" {
  expect problem_after(`"patch"`, `"money"`) == "the id money is used twice"
  expect problem_after(`"patch",`, `"patch", "groups": ["x"],`) == "patch: there's no group x"
  expect problem_after(`"check": "os"`, `"check": "lock"`)
    == "patch: what's expected of lock doesn't suit a number"
  expect problem_after("14.2", "14.x").contains("must be numbers with dots")
  expect problem_after("01-03", "01-11") == "patch: it's due before it's released"
  expect problem_after("01-03", "01-10") == "none"
}

test "an exception needs an approver, dates in order, and checks that exist" {
  expect problem_after(`"ann"`, `""`).contains("can't be blank")
  expect problem_after("03-01", "02-01") == "EX-1: it has to start before it expires"
  expect problem_after(`"firewall", "approved_by"`, `"wall", "approved_by"`)
    == "EX-1: there's no check wall"
  expect problem_after(`"check":"lock"`, `"check":"look"`) == "EX-1: there's no check look"
}
