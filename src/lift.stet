// A lift, as it stands after the entries of its history.
import server/store
import ./team { Team }

pub type Name = Text where 1 <= it.char_count() <= 200

pub type Lift { pub readonly name: Name, pub readonly team: Team }

pub Lift is store.Row

pub fn Lift.new(take name: Name, take team: Team) -> Lift { Lift { name, team } }
