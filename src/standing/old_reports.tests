// How a report that's older than one in the history is skipped.
import random { Rng }
import server/scenarios { read_file }
import ../helpers { morning, noon }
import ./main { with_policy }
import ./runs {
  Dated, company, deadlines, headlines, in_2051, line_at, run_at, saving, some_dated_line,
}

test "an old export doesn't lift a block" with scenarios {
  skipped = "standing: line 1 was skipped: for L1, the report of 2027-01-06T11:00:00.000Z"
    + " is older than the record's, of 2027-01-07T11:00:00.000Z\n"
  off = line_at(morning(7), firewall: false)
  old_export = ["L1", "L2"].map(id => line_at(morning(6), firewall: true, id: id))
  with_policy(company(), () => {
    expect headlines(run_at(noon(7), [off], saving)) == ["L1: blocked"]
    for options in ["--history h", "{saving} --laptop L2", saving] {
      result = run_at(noon(7) + 1h, old_export, options)
      expect headlines(result) == ["L2: compliant"]
      expect result.exit_code == 2 and result.stderr == skipped
    }

    for (now, line) in [(noon(7) + 2h, off), (noon(8), line_at(none))] {
      result = run_at(now, [line], saving)
      expect result.exit_code == 0 and headlines(result) == ["L1: blocked"]
    }
  })
}

test "an old report's line counts as one that can't be read" with scenarios {
  with_policy(company(), () => {
    _ = run_at(noon(7), [line_at(morning(7), firewall: false)], saving)
    saved = read_file("h")
    too_old = line_at(morning(6), firewall: true)
    alone = run_at(noon(8), [too_old], "{saving} --laptop L1")
    expect alone.exit_code == 2 and alone.stderr.ends_with("there's no laptop L1\n")
    expect read_file("h") == saved

    other = line_at(morning(8), firewall: true, id: "L2")
    result = run_at(noon(8), [too_old, other, line_at(morning(8), firewall: false)], saving)
    expect headlines(result) == ["L2: compliant", "L1: blocked"]
    expect result.stderr.lines().size == 1
  })
}

test "an old export uses up no grace, and a line from the future shuts out no report"
    with scenarios {
  with_policy(company(), () => {
    _ = run_at(noon(7), [line_at(morning(7), firewall: true)], saving)
    old_export = run_at(noon(7) + 1h, [line_at(morning(7) - 24h * 61, firewall: false)], saving)
    expect old_export.exit_code == 2 and old_export.stdout == ""
    expect deadlines(run_at(noon(20), [line_at(morning(20), firewall: false)], saving))
      == ["L1: in grace, 2027-01-22 12:00"]
    expect headlines(run_at(noon(21), [line_at(in_2051(), firewall: true)], saving))
      == ["L1: unknown"]
    result = run_at(noon(22), [line_at(morning(22), firewall: true)], saving)
    expect result.exit_code == 0 and headlines(result) == ["L1: compliant"]
  })
}

// Keeps two histories for a week, and leaves the old reports out of the second's files.
fn expect_old_reports_to_change_nothing(edit rng: Rng, name: Str) {
  var latest = 0
  for day in 5..12 {
    var lines = List.filled_by(1 + rng.below(3), _ => some_dated_line(day, edit rng))
    if rng.below(4) == 0 {
      lines.push(Dated { day: day + 2, text: line_at(morning(day + 2), firewall: true) })
    }

    kept: List<Text> =
      lines.map(line => if line.day is some(sent) and sent < latest { "" } else { line.text })
    result = run_at(noon(day), lines.map(line => line.text), "--history all-{name} --save")
    expected = run_at(noon(day), kept, "--history new-{name} --save")
    expect result.stdout == expected.stdout and read_file("all-{name}") == read_file("new-{name}")
    expect result.stderr.count("was skipped") == kept.count(line => line.is_empty())
    expect not expected.stderr.contains("was skipped")
    latest =
      max(latest, lines.filter_map(line => line.day).filter(sent => sent <= day).max() else 0)
  }
}

test "no report that's older than a saved one changes a notice or the history" with scenarios {
  var rng = random.new(2027)
  with_policy(company(), () => {
    for week in 0..40 { expect_old_reports_to_change_nothing(edit rng, "{week}") }
  })
}

test "a report with no facts still shuts out an older one" with scenarios {
  with_policy(company(), () => {
    _ = run_at(noon(6), [line_at(morning(6), firewall: true)], saving)
    empty = run_at(noon(8), [line_at(morning(8))], saving)
    expect headlines(empty) == ["L1: unknown"] and empty.stdout.contains("Firewall: not reported")
    older = run_at(noon(8) + 1h, [line_at(morning(7), firewall: true)], saving)
    expect older.exit_code == 2 and older.stdout == ""
    expect older.stderr.starts_with("standing: line 1 was skipped: ")
  })
}
