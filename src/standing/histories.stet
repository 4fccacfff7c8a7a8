// The file that holds a fleet's records.
import json { Json }
import standing { Name, Record }

// This is one JSON value, so a file that was cut short can't pass for a smaller fleet's.
pub data History { saved_at: Moment, records: Map<Name, Record> }

pub History is Json { is_saved = true }

pub type Damage = misfiled(Name) | after_save(Name)

pub Damage is Shown {
  fn text(self) -> Text {
    match self {
      :misfiled(id) => "the record under {id} is of another laptop"
      :after_save(id) => "the record of {id} is from after the last save"
    }
  }
}

pub fn History.from_json(source: [u8]) -> History fails json.Error | Damage {
  history = json.decode_saved<History>(source)
  for id, record in history.records {
    if record.laptop != id { fail Damage.misfiled(id) }
    if record.judged_at > history.saved_at { fail Damage.after_save(id) }
  }

  history
}
