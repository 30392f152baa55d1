// The morning's traffic.
import unicode
import ./flight { Limits, Meters, Name }
import ./units { Unit }

pub type Direction = down | up

pub fn Direction.opposite(self) -> Direction {
  if self == :down { :up } else { :down }
}

pub const name_rule = "Give the boat a name."

pub fn read_name(typed: Str) -> Name? { Name.of(unicode.trim(typed)) }

pub type Draft = Meters where 0.2 <= it <= 1.6

pub const draft_rule = "Give the draft in meters to the nearest centimeter, from 0.20 to 1.60."

// A comma will do for the point, and the zero before it can be left off.
pub fn read_draft(typed: Str) -> Draft? { Draft.of(try Meters.read("0{Unit.height.plain(typed)}")) }

expect [" 0.8 ", ".8", "0,80"].all(typed => read_draft(typed) == 0.8)
expect ["", "80", "-0.8", "0.805", "deep"].all(typed => read_draft(typed) is none)

// A boat under way sits lower than its draft, so it needs this much more water.
pub const allowance_limits = Limits(:height, 0.0, 0.3)

pub type Allowance = Meters
  where allowance_limits.allow(it.units), "The allowance is from 0 to 0.30 m."

pub data Boat { key id: Int, name: Name, direction: Direction, draft: Draft }
