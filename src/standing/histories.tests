// Reading and saving a history.
import standing { Baseline, Check, Definition }
import server/scenarios {
  CommandResult, check_all_or_nothing, check_concurrent, read_file, set_disk_fault, start_command,
  write_file,
}
import ../helpers { december, lock, lock_within, march, morning, noon }
import ./main { with_policy }
import ./runs {
  arguments_at, company, deadlines, fleet_on, headlines, line_at, run_at, saving, write_policy,
}

test "only a run that saves begins grace for good, and only for the laptops it prints"
    with scenarios {
  with_policy(company(), () => {
    expect headlines(run_at(noon(1), fleet_on(1), saving)) == ["L1: compliant", "L2: compliant"]
    saved = read_file("h")
    expect deadlines(run_at(noon(7), fleet_on(7)))
      == ["L1: blocked, 2026-12-01 00:00", "L2: blocked, 2026-12-01 00:00"]
    expect deadlines(run_at(noon(7), fleet_on(7), "--history h"))
      == ["L1: in grace, 2027-01-09 12:00", "L2: in grace, 2027-01-09 12:00"]
    expect read_file("h") == saved
    expect deadlines(run_at(noon(8), fleet_on(8), "{saving} --laptop L1"))
      == ["L1: in grace, 2027-01-10 12:00"]

    result = run_at(noon(9), fleet_on(9) + ["nonsense"], saving)
    expect result.exit_code == 2
    expect deadlines(result) == ["L1: in grace, 2027-01-10 12:00", "L2: in grace, 2027-01-11 12:00"]
    expect deadlines(run_at(noon(10), fleet_on(10), saving))
      == ["L1: blocked, 2027-01-10 12:00", "L2: in grace, 2027-01-11 12:00"]
  })
}

test "a run can be repeated, but can't be from before the last save" with scenarios {
  with_policy(company(), () => {
    _ = run_at(noon(1), fleet_on(1), saving)
    first = run_at(noon(7), fleet_on(7), saving)
    saved = read_file("h")
    message = "can't judge at 2027-01-06T12:00:00.000Z, as the history was saved at 2027-01-07T12:00:00.000Z"
    for options in [saving, "--history h"] {
      expect run_at(noon(6), fleet_on(6), options)
        == CommandResult { exit_code: 2, stderr: "standing: {message}\n" }
      expect read_file("h") == saved
    }

    expect first.exit_code == 0
      and run_at(noon(7), fleet_on(7), saving) == first
      and read_file("h") == saved
  })
}

test "a save with no laptops keeps every record, and is still the last save" with scenarios {
  with_policy(company(), () => {
    _ = run_at(noon(1), fleet_on(1), saving)
    expect run_at(noon(7), [], saving) == CommandResult {}
    expect run_at(noon(6), fleet_on(6), saving).exit_code == 2
    expect headlines(run_at(noon(8), fleet_on(8), saving)) == ["L1: in grace", "L2: in grace"]
  })
}

// This is how a history was first saved, so later versions have to read it too.
const saved_history = `
  {"saved_at":"2027-01-08T00:00:00.000Z","records":{"L1":{"laptop":"L1",
  "judged_at":"2027-01-07T13:00:00.000Z","checks":{"firewall":{"value":false,"is_passing":false,
  "grace":{"began":"2027-01-07T12:00:00.000Z","ends":"2027-01-09T12:00:00.000Z"}}}}}}
  `

test "a history from before reports' dates were kept shuts out no report" with scenarios {
  with_policy(company(), () => {
    write_file("h", saved_history)
    result = run_at(noon(8), [line_at(morning(6), firewall: true)], saving)
    expect result.exit_code == 0 and headlines(result) == ["L1: compliant"]
  })
}

test "a damaged history is refused, and left as it was" with scenarios {
  with_policy(company(), () => {
    write_file("h", saved_history)
    expect deadlines(run_at(noon(8), fleet_on(8), saving))[0] == "L1: in grace, 2027-01-09 12:00"
    for (piece, replacement) in [
      (saved_history, "not json"),
      (saved_history, ""),
      (saved_history, `{}`),
      (`}}}}}}`, `}}}}`),
      (`"laptop":"L1"`, `"laptop":"L2"`),
      (`"grace"`, `"grease"`),
      (`"checks"`, `"reported_at":"2027-01-07T14:00:00Z","checks"`),
      (`"value":false`, `"value":null`),
      ("01-07T13", "01-08T13"),
      ("01-07T12", "01-08T12"),
      ("01-09T12", "01-06T12"),
    ] {
      contents = saved_history.replace(piece, replacement)
      write_file("h", contents)
      result = run_at(noon(8), fleet_on(8), saving)
      expect result.exit_code == 2 and result.stdout == "" and read_file("h") == contents
      expect result.stderr.starts_with("standing: the history is damaged: ")
    }
  })
}

test "--save needs a history, and only --save creates one" with scenarios {
  with_policy(company(), () => {
    for options in ["--save", "--history h", "{saving} --laptop zed"] {
      result = run_at(noon(7), fleet_on(7), options)
      expect result.exit_code == 2 and result.stdout == "" and read_file("h") is none
    }
  })
}

// This is invalid, as a grace lasts at least an hour.
const zero_grace_hours = `
  {"checks": [
    {"id": "firewall", "title": "Firewall", "kind": "flag", "max_age_hours": 72, "grace_hours": 0}]}
  `

test "an invalid policy, lost output or a full disk leaves the history as it was" with scenarios {
  with_policy(company(), () => {
    _ = run_at(noon(1), fleet_on(1), saving)
    saved = read_file("h")

    write_file("policy", zero_grace_hours)
    refused = run_at(noon(7), fleet_on(7), saving)
    expect refused.exit_code == 2 and refused.stdout == "" and read_file("h") == saved

    write_policy(company())
    write_file("fleet", fleet_on(7).join("\n"))
    process = start_command(arguments_at(noon(7), saving, "fleet"))
    process.close_output()
    expect process.wait_for_exit(1m) == 3 and read_file("h") == saved

    set_disk_fault(:full)
    expect run_at(noon(7), fleet_on(7) + ["nonsense"], saving).exit_code == 3
      and read_file("h") == saved
  })
}

test "a save that's interrupted happens completely or not at all" with scenarios {
  is_first = each(true, false)
  with_policy(company(), () => {
    if not is_first { _ = run_at(noon(1), fleet_on(1), saving) }
    check_all_or_nothing(arguments_at(noon(7), saving), input: fleet_on(7).join("\n"))
  })
}

test "two runs at once lose neither's records" with scenarios {
  is_first = each(true, false)
  with_policy(company(), () => {
    if not is_first { _ = run_at(noon(1), fleet_on(1), saving) }
    check_concurrent(
      arguments_at(noon(7), "{saving} --laptop L1"),
      arguments_at(noon(7), "{saving} --laptop L2"),
      busy: ["changed"],
      first_input: fleet_on(7).join("\n"),
      second_input: fleet_on(7).join("\n"),
    )
  })
}

test "a laptop that was saved as short of a baseline that isn't due gets no grace for a slip"
    with scenarios {
  first = Definition {
    checks: [Check { ..lock(), grace_hours: 48 }],
    baselines: [Baseline { id: "company", due: december(1), rules: [lock_within(15)] }],
  }

  (is_saved_as_short, after_slip) =
    each((true, "L1: blocked, 2026-12-01 00:00"), (false, "L1: in grace, 2027-01-09 12:00"))
  with_policy(first, () => {
    _ = run_at(noon(1), [line_at(morning(1), lock: 10)], saving)
    june_1 = march(1) + 24h * 92
    strict = Baseline { id: "strict", due: june_1, rules: [lock_within(5)] }
    write_policy(Definition { ..first, baselines: first.baselines + [strict] })
    if is_saved_as_short {
      expect deadlines(run_at(noon(2), [line_at(morning(2), lock: 10)], saving))
        == ["L1: in grace, 2027-06-01 00:00"]
    }

    expect deadlines(run_at(noon(7), [line_at(morning(7), lock: 30)], saving)) == [after_slip]
  })
}
