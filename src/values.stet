// The values that laptops report, and what a policy can expect of them.
import json { Json }
import ./terms { is_older, is_read_as, is_readable_as, is_version, meets, version_part }

// A dotted version such as 14.2.1. Parts are compared as numbers, and 14.2 is the same as 14.2.0.
pub type Version {
  pub readonly spelling: Text,
  parts: List<Int>,  // This has no trailing zeros, so comparing the lists compares the versions.
}
  claim @parts.last() != 0
  claim every i in 0..@parts.size { @parts[i] == version_part(@spelling, i) }
  claim every i: Int {
    if i >= @parts.size { version_part(@spelling, i) == 0 }
  }

pub fn Version.is_at_least(self, other: Version) -> Bool {
  claim result == not is_older(@spelling, other.spelling)

  @parts >= other.parts
}

pub Version is Shown {
  fn text(self) -> Text { @spelling }
}

pub Version is FromText {
  misfit = "must be numbers with dots between them, such as 14.2.1"

  fn read(text: Str) -> Version? {
    claim (result is not none) == is_version(text)
    claim if result is some(version) { version.spelling == text }
    claim never panics
    claim terminates

    var parts = List<Int>()
    for part in text.split('.') { parts.push(try part.parse_digits(10)) }
    while parts.last() == 0 { _ = parts.pop() }
    Version { spelling: text, parts }
  }
}

// What sort of value a check is about.
pub type Kind = flag | number | choice | version

pub type Value = flag(Bool) | number(Int) | choice(Text) | version(Version)

// Returns none if what a laptop reported isn't of this kind.
internal fn Kind.read(self, reported: json.Tree) -> Value? {
  claim (result is not none) == is_readable_as(self, reported)
  claim if result is some(value) { is_read_as(self, reported, value) }
  claim never panics
  claim terminates

  match self {
    :flag => :flag(try reported.as_bool())
    :number => :number(try reported.as_int())
    :choice => :choice(try reported.as_text())
    :version => :version(try Version.read(try reported.as_text()))
  }
}

pub type Expectation =
  | equals(Bool)
  | at_least(Int)
  | at_most(Int)
  | between(low: Int, high: Int)
  | one_of(List<Text>)
  | min_version(Version)

pub Expectation is Json

internal fn Expectation.kind(self) -> Kind {
  match self {
    :equals(_) => :flag
    :at_least(_) | :at_most(_) | :between(_, _) => :number
    :one_of(_) => :choice
    :min_version(_) => :version
  }
}

internal fn Expectation.is_met_by(self, value: Value) -> Bool {
  claim result == meets(value, self)

  match self {
    :equals(wanted) => value is :flag(flag) and flag == wanted
    :at_least(low) => value is :number(number) and number >= low
    :at_most(high) => value is :number(number) and number <= high
    :between(low, high) => value is :number(number) and low <= number <= high
    :one_of(allowed) => value is :choice(choice) and allowed.has(choice)
    :min_version(oldest) => value is :version(version) and version.is_at_least(oldest)
  }
}

// Whether any value could meet this.
internal fn Expectation.is_possible(self) -> Bool {
  claim every value: Value { result or not @is_met_by(value) }

  match self {
    :between(low, high) => low <= high
    :one_of(allowed) => not allowed.is_empty()
    :equals(_) | :at_least(_) | :at_most(_) | :min_version(_) => true
  }
}

// The lowest and highest numbers that meet this, or none if it isn't about numbers.
fn Expectation.bounds(self) -> (Int, Int)? {
  match self {
    :at_least(low) => (low, Int.max_value())
    :at_most(high) => (Int.min_value(), high)
    :between(low, high) => (low, high)
    :equals(_) | :one_of(_) | :min_version(_) => none
  }
}

// Returns the one expectation that says all that both say, or none if they contradict each other.
internal fn Expectation.combined_with(self, other: Expectation) -> Expectation? {
  claim every value: Value {
    (result is some(both) and both.is_met_by(value))
      == (@is_met_by(value) and other.is_met_by(value))
  }

  both: Expectation = match (self, other) {
    (:equals(a), :equals(b)) if a == b => :equals(a)
    (:at_least(a), :at_least(b)) => :at_least(max(a, b))
    (:at_most(a), :at_most(b)) => :at_most(min(a, b))
    (:one_of(a), :one_of(b)) => :one_of(a.filter(choice => b.has(choice)))
    (:min_version(a), :min_version(b)) =>
      :min_version(if a.is_at_least(b) { copy a } else { copy b })
    else => {
      (low, high) = try @bounds()
      (other_low, other_high) = try other.bounds()
      :between(max(low, other_low), min(high, other_high))
    }
  }

  if both.is_possible() { both } else { none }
}

// Returns the expectation that a value meets just when it meets all of these, or none if they
// contradict each other.
pub fn strictest(expectations: [Expectation]) -> Expectation? {
  require not expectations.is_empty()
  claim every value: Value {
    (result is some(target) and target.is_met_by(value))
      == expectations.all(expectation => expectation.is_met_by(value))
  }

  var target = expectations[0]
  for at, expectation in expectations {
    invariant every value: Value {
      target.is_met_by(value)
        == (expectations[0].is_met_by(value)
          and expectations[..at].all(done => done.is_met_by(value)))
    }

    target = try target.combined_with(expectation)
  }

  target
}
