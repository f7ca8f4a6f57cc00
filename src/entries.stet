// What a member can do to a lift, and how its history keeps that.
import ./plan { Key }

pub type Note = Text where it.char_count() <= 2_000

pub table Result | word: Str {
  passed         | "pass"
  failed         | "fail"
}

pub data Record { test: Key, result: Result }

pub type Action = record(Record)

// As much of an action as its path gives, which is enough to say who may take it.
pub type Target = record(Key)

pub fn Action.target(self) -> Target {
  match self {
    :record(record) => :record(record.test)
  }
}

// An entry's seq is part of its key in the store.
pub data Entry { by: Text, at: Moment, note: Note, action: Action, voided: List<Key> }
