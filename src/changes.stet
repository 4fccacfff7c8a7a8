// A check's own fix, and what it could do to the exceptions that cover other checks.
import json { Json }
import ./covers { Cover }
import ./definitions { Exception }
import ./laptops { Name }
import ./terms { meets }
import ./values { Expectation, Value, strictest }

// Any value that meets `expected` fixes the check.
pub data Change { check: Name, expected: Expectation, risks: List<Risk> = [] }

// An exception that's in use, and that some or all of a change's values would end.
pub data Risk {
  exception: Name,
  covers: Name,
  kept_by: Expectation?,  // These are the values that wouldn't. With none, they all would.
}

pub Risk is Json { writes_null = true }

spec fn Risk.warns_against(self, value: Value, exception: Name, covers: Name) -> Bool {
  @exception == exception
    and @covers == covers
    and not (@kept_by is some(kept_by) and meets(value, kept_by))
}

// Whether it warns against each value that it asks for and that would end this exception.
internal spec fn Change.is_safe_for(self, exception: Exception) -> Bool {
  opaque
  every safeguard in exception.safeguards {
    every value: Value {
      if safeguard.check == @check
          and meets(value, @expected)
          and not meets(value, safeguard.expected) {
        any risk in @risks { risk.warns_against(value, exception.id, exception.check) }
      }
    }
  }
}

// Whether it's safe for each of these exceptions that covers another check.
internal spec fn Change.is_safe_for_all(self, in_use: [Cover]) -> Bool {
  every cover in in_use {
    every exception: Exception {
      if cover.is_for(exception) and exception.check != @check { @is_safe_for(exception) }
    }
  }
}

// Returns none if no value that the change asks for would end the cover.
fn risk_to(cover: Cover, check: Name, expected: Expectation) -> Risk? {
  claim every safeguard in cover.waiver.safeguards {
    every value: Value {
      if cover.check != check
          and safeguard.rule.check == check
          and meets(value, expected)
          and not meets(value, safeguard.rule.expected) {
        result is some(risk) and risk.warns_against(value, cover.waiver.id, cover.check)
      }
    }
  }

  // A check that's been fixed doesn't need its own exceptions.
  if cover.check == check { return none }

  safeguards = cover.waiver.safeguards.filter(safeguard => safeguard.rule.check == check)
  kept_by = strictest([expected] + safeguards.map(safeguard => safeguard.rule.expected))
  if kept_by == expected { return none }
  Risk { exception: cover.waiver.id, covers: cover.check, kept_by }
}

internal fn Change.new(check: Name, expected: Expectation, in_use: [Cover]) -> Change {
  claim result.check == check and result.expected == expected and result.is_safe_for_all(in_use)

  Change { check, expected, risks: in_use.filter_map(cover => risk_to(cover, check, expected)) }
}

// Whether some of its risks can each be avoided, but no one value avoids all of those.
internal fn Change.has_conflicting_risks(self) -> Bool {
  kept_by = @risks.filter_map(risk => risk.kept_by)
  not kept_by.is_empty() and strictest(kept_by) is none
}
