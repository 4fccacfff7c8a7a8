// A check's own fix, and what it could do to the exceptions that cover other checks.
import json { Json }
import ./definitions { Exception }
import ./laptops { Name }
import ./terms { meets }
import ./values { Expectation, Value }

// Any value that meets `expected` fixes the check.
pub data Change { check: Name, expected: Expectation, risks: List<Risk> = [] }

// An exception that's in use, and that some or all of a change's values would end.
pub data Risk {
  exception: Name,
  covers: Name,
  kept_by: Expectation?,  // These are the values that wouldn't. With none, they all would.
}

pub Risk is Json { writes_null = true }

// Whether it warns against each value that it asks for and that would end this exception.
pub spec fn Change.is_safe_for(self, exception: Exception) -> Bool {
  every safeguard in exception.safeguards {
    every value: Value {
      if safeguard.check == @check
          and meets(value, @expected)
          and not meets(value, safeguard.expected) {
        any risk in @risks {
          risk.exception == exception.id
            and risk.covers == exception.check
            and not (risk.kept_by is some(kept_by) and meets(value, kept_by))
        }
      }
    }
  }
}
