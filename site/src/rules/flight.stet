// What the keeper knows of the flight: its measurements, and how it stands at dawn.

pub const most_locks = 8

pub type Meters = Decimal(2)
pub type RoughMeters = Decimal(1)

pub type Name = Text
  where not it.is_blank() and it.char_count() <= 24, "Give a name of 1 to 24 letters."

pub type ChamberLength = Int where 10 <= it <= 60, "A chamber is 10 to 60 m long."
pub type ChamberWidth = RoughMeters where 2.0 <= it <= 8.0, "A chamber is 2 to 8 m wide."
pub type Fall = Meters where 0.5 <= it <= 6.0, "A fall is from 0.5 to 6 m."

pub type PoundLength = Int where 20 <= it <= 2000, "A pound is 20 to 2,000 m long."
pub type PoundWidth = RoughMeters where 4.0 <= it <= 30.0, "A pound is 4 to 30 m wide."
pub type WeirHeight = Meters where 1.0 <= it <= 2.0, "A weir is 1 to 2 m above the bed."
pub type BelowWeir = Meters where 0.0 <= it <= 1.0, "A pound starts 0 to 1 m below its weir."

pub data Lock {
  name: Name,
  length: ChamberLength,
  width: ChamberWidth,
  fall: Fall,
  starts_full: Bool,
}

// A pound is a box with upright sides and a flat bed. Water that would rise above its weir runs
// round the next lock and into whatever lies below.
pub data Pound {
  name: Name,
  length: PoundLength,
  width: PoundWidth,
  weir_height: WeirHeight,
  starts_below_weir: BelowWeir,
}

// Both lists run downhill, so pound 0 lies between locks 0 and 1. Above the first lock is the
// summit and below the last is the river, and neither ever changes its level.
pub data Flight { locks: List<Lock>, pounds: List<Pound> }
  where locks.size == pounds.size + 1 and 2 <= locks.size <= most_locks
