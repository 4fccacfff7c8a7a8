fn version(text: Str) -> Version { Version.read(text) else panic("the test gives a version") }

test "versions are compared as numbers, part by part" {
  expect version("14.10").is_at_least(version("14.9"))
  expect not version("14.9").is_at_least(version("14.10"))
  expect not version("14.2").is_at_least(version("14.2.1"))
  expect version("15").is_at_least(version("14.99.99"))
  expect version("14.2").is_at_least(version("14.2.0"))
    and version("14.02.0").is_at_least(version("14.2"))
  expect "{version("14.2.0")}" == "14.2.0"
}

test "a version is only digits and dots" {
  text =
    each("", ".", "14.", ".2", "14..2", "14.2-beta", "v14", " 14", "-1", "99999999999999999999")
  expect Version.read(text) is none
}

fn read_as(kind: Kind, source: Str) -> Value? { kind.read(json.parse(source).tree()) }

test "a reported value is read only as its check's kind" {
  expect read_as(:flag, "true") is some(:flag(true))
  expect read_as(:number, "-5") is some(:number(-5))
  expect read_as(:choice, `"wpa3"`) is some(:choice("wpa3"))
  expect read_as(:version, `"14.2"`) is some(:version(_))
  expect read_as(:flag, each(`"true"`, "1")) is none
  expect read_as(:number, each(`"5"`, "5.5", "99999999999999999999")) is none
  expect read_as(:version, "14.10") is none
  expect read_as(each(Kind.all), each("null", "[]", `{}`)) is none
}

test "limits include their ends" {
  numbers = [4, 5, 6, 7]
  expect numbers.filter(n => Expectation.at_least(5).is_met_by(:number(n))) == [5, 6, 7]
  expect numbers.filter(n => Expectation.at_most(6).is_met_by(:number(n))) == [4, 5, 6]
  expect numbers.filter(n => Expectation.between(5, 6).is_met_by(:number(n))) == [5, 6]
}

test "the strictest of several expectations" {
  expect strictest([:at_most(15), :at_most(5), :at_most(10)]) is some(:at_most(5))
  expect strictest([:at_least(1), :at_most(15), :at_least(3)]) is some(:between(3, 15))
  expect strictest([:one_of(["a", "b"]), :one_of(["b", "c"])]) == :one_of(["b"])
  expect strictest([:min_version(version("14.10")), :min_version(version("14.9"))])
    == :min_version(version("14.10"))
}

test "expectations can contradict each other" {
  expect strictest([:equals(true), :equals(false)]) is none
  expect strictest([:at_least(6), :at_most(5)]) is none
  expect strictest([:one_of(["a"]), :one_of(["b"])]) is none
}
