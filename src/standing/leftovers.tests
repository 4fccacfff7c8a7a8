// How a line from the future bears on a laptop that has a history.
import random { Rng }
import standing { Definition }
import server/scenarios { CommandResult, read_file }
import ../helpers { december, exception_for, january, lock_within, march, morning, noon }
import ./main { with_policy }
import ./runs {
  company, deadlines, fleet_on, headlines, in_2051, line_at, run_at, saving, set_aside,
  some_dated_line,
}

test "a tie is broken with the record, which keeps what the real line began" with scenarios {
  // Without the record, the first line would be the worse.
  lines = [line_at(morning(7), firewall: false), line_at(january(20), firewall: true)]
  with_policy(company(), () => {
    _ = run_at(noon(1), fleet_on(1), saving)
    result = run_at(noon(7), lines, saving)
    expect headlines(result) == ["L1: unknown"] and result.stderr == set_aside("L1", 1, 2)
    expect deadlines(run_at(noon(8), fleet_on(8), saving))[0] == "L1: in grace, 2027-01-09 12:00"
  })
}

// L1's line from the morning of this day, and then a good one from the future.
fn with_leftover(day: Int, firewall: Bool) -> List<Text> {
  [line_at(morning(day), firewall: firewall), line_at(in_2051(), firewall: true)]
}

test "a leftover line from the future hides neither a slip nor its fix" with scenarios {
  in_grace = """
    L1: unknown
      Next deadline: 2027-01-09 12:00 UTC, for Firewall
      To do:
        1. Now: Send a fresh report that includes Firewall.
        2. Before 2027-01-09 12:00 UTC: Set Firewall to true.
      Checks:
        unknown   Firewall: false (stale)
                  grace began 2027-01-07 12:00 UTC, and is given once in 30 days
                  company needs true, due 2027-01-09 12:00 UTC
    """
  with_policy(company(), () => {
    _ = run_at(noon(1), [line_at(morning(1), firewall: true)], saving)
    saved = read_file("h")
    expect deadlines(run_at(noon(7), with_leftover(7, firewall: false)))
      == ["L1: blocked, 2026-12-01 00:00"]
    for (day, options) in [(7, "--history h"), (7, saving), (8, saving)] {
      expect run_at(noon(day), with_leftover(day, firewall: false), options)
        == CommandResult { exit_code: 2, stdout: in_grace + "\n\n", stderr: set_aside("L1", 1, 2) }
      expect (read_file("h") == saved) == (options != saving)
    }

    expect deadlines(run_at(noon(9), with_leftover(9, firewall: false), saving))
      == ["L1: blocked, 2027-01-09 12:00"]
    fixed = run_at(noon(10), with_leftover(10, firewall: true), saving)
    expect fixed.exit_code == 2 and headlines(fixed) == ["L1: unknown"] and deadlines(fixed) == []
    expect fixed.stdout.contains("Firewall: true (misdated)")
  })
}

// Keeps two histories for a fortnight, and puts a good line from the future in the second's files.
fn expect_leftovers_to_hide_nothing(edit rng: Rng, name: Str) {
  for day in 5..19 {
    var lines = List.filled_by(1 + rng.below(3), _ => some_dated_line(day, edit rng).text)
    real = run_at(noon(day), lines, "--history real-{name} --save")
    lines.insert(rng.below(lines.size + 1), line_at(in_2051(), firewall: true))
    mixed = run_at(noon(day), lines, "--history mixed-{name} --save")
    expect mixed.stderr.count("was skipped") == real.stderr.count("was skipped")

    // The leftover can't show that the laptop is good, so at best it's unknown.
    [headline] = headlines(real) else continue
    expect headlines(mixed) == [if headline == "L1: blocked" { headline } else { "L1: unknown" }]
    expect mixed.stdout.lines().filter(line => line.contains(" deadline: "))
      == real.stdout.lines().filter(line => line.contains(" deadline: "))
  }
}

test "a good line from the future changes no block and no deadline" with scenarios {
  var rng = random.new(2027)
  with_policy(company(), () => {
    for name in 0..30 { expect_leftovers_to_hide_nothing(edit rng, "{name}") }
  })
}

// L1 needs no firewall while its lock is at most 5 minutes.
fn company_with_exception() -> Definition {
  exception = exception_for("firewall", "E1", december(1), march(1), [lock_within(5)])
  Definition { ..company(), exceptions: [exception] }
}

test "of two real lines that tie, the one whose record leads to the worse standing is taken in"
    with scenarios {
  // Both are compliant, but only the second leaves a bad value, which the leftover doesn't cover.
  (on, covered) =
    (line_at(morning(7), firewall: true, lock: 10), line_at(morning(7), firewall: false, lock: 5))
  leftover = line_at(in_2051(), firewall: true, lock: 10)
  lines = each([on, covered, leftover], [covered, on, leftover])
  with_policy(company_with_exception(), () => {
    expect headlines(run_at(noon(7), lines, saving)) == ["L1: blocked"]
  })
}

test "if either leads to the same standing, the first is taken in" with scenarios {
  (on, covered) =
    (line_at(morning(7), firewall: true, lock: 10), line_at(morning(7), firewall: false, lock: 5))
  (lines, shown) = each(([on, covered], "true (misdated)"), ([covered, on], "false (stale)"))
  with_policy(company_with_exception(), () => {
    result =
      run_at(noon(7), [lines[0], lines[1], line_at(in_2051(), firewall: true, lock: 5)], saving)
    expect headlines(result) == ["L1: unknown"] and result.stdout.contains("Firewall: {shown}")
  })
}

test "with a history, the order of a laptop's lines never changes its standing" with scenarios {
  var rng = random.new(2027)
  with_policy(company_with_exception(), () => {
    for name in 0..100 {
      earlier = line_at(morning(1), firewall: rng.below(2) == 0, lock: 5)
      _ = run_at(noon(1), [earlier], "--history {name} --save")
      var lines = List.filled_by(2 + rng.below(4), _ => {
        is_on = rng.below(2) == 0
        at = if rng.below(3) == 0 { in_2051() } else { morning(7) }
        line_at(at, firewall: is_on, lock: if rng.below(2) == 0 { 5 } else { 10 })
      })

      first = headlines(run_at(noon(7), lines, "--history {name}"))
      lines.reverse()
      expect headlines(run_at(noon(7), lines, "--history {name}")) == first
    }
  })
}

test "a bad line from the future uses up a grace" with scenarios {
  with_policy(company(), () => {
    _ = run_at(noon(1), [line_at(morning(1), firewall: true)], saving)
    lines = [line_at(morning(7), firewall: true), line_at(in_2051(), firewall: false)]
    result = run_at(noon(7), lines, saving)
    expect result.stderr == set_aside("L1", 1, 2)
    expect deadlines(result) == ["L1: unknown, 2027-01-09 12:00"]
    expect result.stdout.contains("Firewall: false (misdated)")
    expect headlines(run_at(noon(8), [line_at(morning(8), firewall: true)], saving))
      == ["L1: compliant"]
    expect deadlines(run_at(noon(20), [line_at(morning(20), firewall: false)], saving))
      == ["L1: blocked, 2027-01-09 12:00"]
  })
}
