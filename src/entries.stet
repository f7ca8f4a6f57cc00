// What a member can do to a lift, and how its history keeps that.
import ./plan { Key }

pub type Serial = Text where 1 <= it.char_count() <= 100
pub type Note = Text where it.char_count() <= 2_000

pub table Result | word: Str {
  passed         | "pass"
  failed         | "fail"
}

pub data Record { test: Key, result: Result }
pub data Replacement { component: Key, old_serial: Serial, new_serial: Serial }

pub type Action = record(Record) | replacement(Replacement)

// As much of an action as its path gives, which is enough to say who may take it.
pub type Target = record(Key) | replacement(Key)

pub fn Action.target(self) -> Target {
  match self {
    :record(record) => :record(record.test)
    :replacement(replacement) => :replacement(replacement.component)
  }
}

// An entry's seq is part of its key in the store.
pub data Entry { by: Text, at: Moment, note: Note, action: Action, voided: List<Key> }
