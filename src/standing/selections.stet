// Selects the line that a laptop is judged by, and the record that it's judged with.
import standing { Judgment, Policy, Record }
import ./leftovers { record_after_real_lines }
import ./lines { Line, line_to_judge }

pub type Selection { pub readonly line: read Line, record: SelectedRecord }

// A record from the history is borrowed, since copying every laptop's would slow the run down.
type SelectedRecord = from_history(read Record?) | after_real_lines(Record)

fn SelectedRecord.get(self) -> read Record? {
  match self {
    :from_history(record) => record
    :after_real_lines(record) => record
  }
}

// With a history, a laptop that has a leftover first has its real lines taken into its record.
fn select_record(
  policy: Policy,
  lines: [Line],
  now: Moment,
  stored: read Record?,
  has_history: Bool,
) -> SelectedRecord {
  if has_history and record_after_real_lines(policy, lines, now, stored) is some(record) {
    return :after_real_lines(record)
  }

  :from_history(stored)
}

pub fn select(
  policy: Policy,
  lines: [Line],
  now: Moment,
  stored: read Record?,
  has_history: Bool,
) -> Selection {
  record = select_record(policy, lines, now, stored, has_history)
  Selection { line: lines[line_to_judge(policy, lines, now, record.get())], record }
}

pub fn Selection.judge(self, policy: Policy, now: Moment) -> Judgment {
  @line.judge(policy, now, @record.get())
}
