// The morning's traffic.
import ./flight { Meters, Name }

pub type Direction = down | up

pub type Draft = Meters where 0.2 <= it <= 1.6, "A draft is from 0.20 to 1.60 m."

// A boat under way sits lower than its draft, so it needs this much more water.
pub type Allowance = Meters where 0.0 <= it <= 0.3, "The allowance is from 0 to 0.30 m."

pub data Boat { key id: Int, name: Name, direction: Direction, draft: Draft }
