// What the keeper knows of the flight: its measurements, and how it stands at dawn.
import ./units { Unit }

pub const most_locks = 8

pub type Meters = Decimal(2)
pub type RoughMeters = Decimal(1)

pub type Name = Text
  where not it.is_blank() and it.char_count() <= 24, "Give a name of 1 to 24 letters."

// What one measurement may be. Its type and its field in the editor both go by these, which are
// whole numbers of the unit.
pub type Limits { pub readonly unit: Unit, least: Int, most: Int }

pub fn Limits.new(unit: Unit, least: Meters, most: Meters) -> Limits {
  Limits { unit, least: in_units(least, unit), most: in_units(most, unit) }
}

fn in_units(length: Meters, unit: Unit) -> Int { length.units / 10.pow(2 - unit.places) }

pub fn Limits.allow(self, units: Int) -> Bool { @least <= units <= @most }

// Steps by so many units, from the nearest number that's allowed, and stops at a limit.
pub fn Limits.step(self, from: Meters, by: Int) -> Int {
  (in_units(from, @unit).clamp(@least, @most) + by).clamp(@least, @most)
}

pub const chamber_length_limits = Limits(:length, 10.0, 60.0)
pub type ChamberLength = Int where chamber_length_limits.allow(it), "A chamber is 10 to 60 m long."

pub const chamber_width_limits = Limits(:width, 2.0, 8.0)

pub type ChamberWidth = RoughMeters
  where chamber_width_limits.allow(it.units), "A chamber is 2 to 8 m wide."

pub const fall_limits = Limits(:height, 0.5, 6.0)
pub type Fall = Meters where fall_limits.allow(it.units), "A fall is from 0.5 to 6 m."

pub const pound_length_limits = Limits(:length, 20.0, 2000.0)
pub type PoundLength = Int where pound_length_limits.allow(it), "A pound is 20 to 2,000 m long."

pub const pound_width_limits = Limits(:width, 4.0, 30.0)

pub type PoundWidth = RoughMeters
  where pound_width_limits.allow(it.units), "A pound is 4 to 30 m wide."

pub const weir_height_limits = Limits(:height, 1.0, 2.0)

pub type WeirHeight = Meters
  where weir_height_limits.allow(it.units), "A weir is 1 to 2 m above the bed."

pub const below_weir_limits = Limits(:height, 0.0, 1.0)

pub type BelowWeir = Meters
  where below_weir_limits.allow(it.units), "A pound starts 0 to 1 m below its weir."

pub data Lock {
  name: Name,
  length: ChamberLength,
  width: ChamberWidth,
  fall: Fall,
  starts_full: Bool,
}

// A pound is a box with upright sides and a flat bed. Water that would rise above its weir runs
// round the next lock and into whatever lies below.
pub data Pound {
  name: Name,
  length: PoundLength,
  width: PoundWidth,
  weir_height: WeirHeight,
  starts_below_weir: BelowWeir,
}

// Both lists run downhill, so pound 0 lies between locks 0 and 1. Above the first lock is the
// summit and below the last is the river, and neither ever changes its level.
pub data Flight { locks: List<Lock>, pounds: List<Pound> }
  where locks.size == pounds.size + 1 and 2 <= locks.size <= most_locks
