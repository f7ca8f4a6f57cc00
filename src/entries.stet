// What a member can do to a lift, and how its history keeps that.
import ./plan { Key }
import ./team { Team }

pub type Serial = Text where 1 <= it.char_count() <= 100
pub type Note = Text where it.char_count() <= 2_000

pub table Result | word: Str {
  passed         | "pass"
  failed         | "fail"
}

pub type Verdict = accept | reject

pub type Severity = major | minor

// What a defect was found in.
pub type Subject = component(Key) | test(Key) | neither

// A seq or a revision, as a caller names it.
pub type Number = Int where 0 <= it <= 1_000_000_000

pub data Record { test: Key, result: Result }
pub data Witness { test: Key, record: Number, verdict: Verdict }
pub data Replacement { component: Key, old_serial: Serial, new_serial: Serial }
pub data Handover { revision: Number }
pub data Report { severity: Severity, subject: Subject }
pub data Fix { defect: Int }
pub data Review { defect: Int, fix: Number, verdict: Verdict }

pub type Action =
  | record(Record)
  | witness(Witness)
  | replacement(Replacement)
  | handover(Handover)
  | defect(Report)
  | fix(Fix)
  | review(Review)
  | team(Team)

// Whoever has done any work on a lift can't sign off any of it (R22).
pub fn Action.is_work(self) -> Bool { self is :record(_) | :replacement(_) | :fix(_) }
pub fn Action.is_sign_off(self) -> Bool { self is :witness(_) | :review(_) | :handover(_) }

// As much of an action as its path gives, which is enough to say who may take it.
pub type Target =
  | record(Key)
  | witness(Key)
  | replacement(Key)
  | handover
  | defect
  | fix(Int)
  | review(Int)
  | team

pub fn Action.target(self) -> Target {
  match self {
    :record(record) => :record(record.test)
    :witness(witness) => :witness(witness.test)
    :replacement(replacement) => :replacement(replacement.component)
    :handover(_) => :handover
    :defect(_) => :defect
    :fix(fix) => :fix(fix.defect)
    :review(review) => :review(review.defect)
    :team(_) => :team
  }
}

// An entry's seq is part of its key in the store.
pub data Entry { by: Text, at: Moment, note: Note, action: Action, voided: List<Key> }
