// Flights for the tests. The small one is in round numbers, so that answers can be worked by hand.
import random
import ./boats { Allowance, Boat, Direction, Draft }
import ./flight { Fall, Flight, Lock, Meters, Name, Pound, RoughMeters, most_locks }
import ./morning { Morning }
import ./plan { Plan, most_boats }
import ./sheet { Sheet }
import ./turn { Feed }

// Works out a morning on a sheet of its own.
pub fn reckon(planned: Plan, feed: Feed) -> Morning {
  var paper = Sheet()
  Morning(edit paper, planned, feed)
}

// Its chamber is 50 m², so each meter of fall is 50 m³.
pub fn lock(name: Str, fall: Fall, starts_full: Bool = false) -> Lock {
  Lock { name, length: 20, width: 2.5, fall, starts_full }
}

// Upper is 500 m², and holds 700 m³ of a possible 750. Lower is 1,000 m², and is brim full.
pub const upper = Pound {
  name: "Upper",
  length: 50,
  width: 10.0,
  weir_height: 1.5,
  starts_below_weir: 0.1,
}

pub const lower = Pound {
  name: "Lower",
  length: 125,
  width: 8.0,
  weir_height: 1.3,
  starts_below_weir: 0.0,
}

// The lockfuls are 100, 200 and 50 m³, and every lock starts empty.
pub const small_flight = Flight {
  locks: [lock("Top", 2.0), lock("Deep", 4.0), lock("Foot", 1.0)],
  pounds: [upper, lower],
}

// Boats on the small flight, with 10 cm allowed under the keel. They're called A, B, C and so on.
pub fn small_plan(traffic: [(Direction, Draft)]) -> Plan {
  Plan { flight: small_flight, boats: lettered(traffic), allowance: 0.1 }
}

fn lettered(traffic: [(Direction, Draft)]) -> List<Boat> {
  List.filled_by(traffic.size, id => Boat {
    id,
    name: "{Char(u8(65 + id))}",
    direction: traffic[id].0,
    draft: traffic[id].1,
  })
}

// A plan in awkward numbers. Most are like a real canal, where a few centimeters decide things, and
// one in four has barge locks on tiny pounds, which run dry.
pub fn likely_plan(seed: u32) -> Plan {
  var dice = random.new(seed)
  is_extreme = dice.below(4) == 0
  count = 1 + dice.below(4)
  locks = List.filled_by(count + 1, at => Lock {
    name: "Lock {at}",
    length: 18 + dice.below(if is_extreme { 43 } else { 6 }),
    width: RoughMeters.units(20 + dice.below(if is_extreme { 61 } else { 6 })),
    fall: Meters.units(50 + dice.below(400)),
    starts_full: dice.below(2) == 0,
  })

  pounds = List.filled_by(count, at => Pound {
    name: "Pound {at}",
    length: 20 + dice.below(if is_extreme { 40 } else { 150 }),
    width: RoughMeters.units(60 + dice.below(60)),
    weir_height: Meters.units(120 + dice.below(60)),
    starts_below_weir: Meters.units(dice.below(40)),
  })

  traffic = List.filled_by(
    dice.below(7),
    _ => (Direction.all[dice.below(2)], Draft(Meters.units(60 + dice.below(70)))),
  )
  Plan {
    flight: Flight { locks, pounds },
    boats: lettered(traffic),
    allowance: Meters.units(dice.below(15)),
  }
}

// Any plan that the page takes, with many of its numbers at their limits.
pub fn wild_plan(seed: u32) -> Plan {
  var dice = random.new(seed)
  locks = List.filled_by(roll(edit dice, 2, most_locks), at => Lock {
    name: "Lock {at}",
    length: roll(edit dice, 10, 60),
    width: RoughMeters.units(roll(edit dice, 20, 80)),
    fall: Meters.units(roll(edit dice, 50, 600)),
    starts_full: dice.below(2) == 0,
  })

  pounds = List.filled_by(locks.size - 1, at => Pound {
    name: "Pound {at}",
    length: roll(edit dice, 20, 2000),
    width: RoughMeters.units(roll(edit dice, 40, 300)),
    weir_height: Meters.units(roll(edit dice, 100, 200)),
    starts_below_weir: Meters.units(roll(edit dice, 0, 100)),
  })

  traffic = List.filled_by(
    roll(edit dice, 0, most_boats),
    _ => (Direction.all[dice.below(2)], Draft(Meters.units(roll(edit dice, 20, 160)))),
  )
  Plan {
    flight: Flight { locks, pounds },
    boats: lettered(traffic),
    allowance: Meters.units(roll(edit dice, 0, 30)),
  }
}

// It leans toward the low end, since a large pound hardly notices a lockful.
fn roll(edit dice: random.Rng, least: Int, most: Int) -> Int {
  match dice.below(6) {
    0 => least
    1 => most
    2 => least + dice.below((most - least) / 8 + 1)
    else => least + dice.below(most - least + 1)
  }
}

pub fn shuffled(planned: Plan, seed: u32) -> Plan {
  var dice = random.new(seed), order = copy planned.boats
  dice.shuffle(edit order)
  Plan { ..planned, boats: order }
}

// Renames about half of the boats, pounds and locks, from so few names that they often repeat.
pub fn with_namesakes(planned: Plan, seed: u32) -> Plan {
  names: List<Name> = ["Mill", "Mill", "MILL", " mill ", "Mill End", "Écluse", "écluse"]
  var dice = random.new(seed)
  traffic = planned.boats.map(boat => Boat {
    ..boat,
    name: names.get(dice.below(2 * names.size)) else boat.name,
  })

  pounds = planned.flight.pounds.map(pound => Pound {
    ..pound,
    name: names.get(dice.below(2 * names.size)) else pound.name,
  })

  locks = planned.flight.locks.map(built => Lock {
    ..built,
    name: names.get(dice.below(2 * names.size)) else built.name,
  })

  Plan { ..planned, boats: traffic, flight: Flight { locks, pounds } }
}

pub const upper_lock = Lock {
  name: "Upper Lock",
  length: 20,
  width: 2.0,
  fall: 1.0,
  starts_full: false,
}

pub const lower_lock = Lock { ..upper_lock, name: "Lower Lock", fall: 4.0 }

// It's 400 m², so Upper Lock's 40 m³ is 0.10 m on its gauge, and Lower Lock's 160 m³ is 0.40.
pub const short_pound = Pound {
  name: "Short Pound",
  length: 40,
  width: 10.0,
  weir_height: 1.5,
  starts_below_weir: 0.3,
}

// It takes 600 m³, which is all that Short Pound can hold.
pub const barge_lock = Lock { ..lower_lock, length: 30, width: 5.0 }

pub fn ada_alone(
  direction: Direction,
  draft: Draft,
  below: Lock = lower_lock,
  between: Pound = short_pound,
) -> Plan {
  Plan {
    flight: Flight { locks: [upper_lock, below], pounds: [between] },
    boats: [Boat { id: 0, name: "Ada", direction, draft }],
    allowance: 0.1,
  }
}

// Lower Lock takes 600 m³, and Short Pound holds only 480.
pub fn dry_pound_plan(direction: Direction) -> Plan {
  shallow = Pound { ..short_pound, weir_height: 1.2, starts_below_weir: 0.0 }
  ada_alone(direction, 0.9, below: barge_lock, between: shallow)
}

// As many locks and boats as there can be, with long names, and falls that drain some pounds dry.
pub fn largest_plan() -> Plan {
  locks = List.filled_by(
    most_locks,
    at => lock("Upper Windmill Lane No {at}", if at % 2 == 0 { 0.5 } else { 6.0 }),
  )
  pounds = List.filled_by(most_locks - 1, at => Pound {
    ..upper,
    name: "Old Gasworks Arm Pound {at}",
    length: 20 + 40 * at,
  })

  traffic = List.filled_by(most_boats, at => (Direction.all[min(1, at % 4)], Draft(0.9)))
  Plan { flight: Flight { locks, pounds }, boats: lettered(traffic), allowance: 0.1 }
}

test "the wild plans reach every limit of what the page takes" {
  plans = List.filled_by(50, seed => wild_plan(u32(seed)))
  locks = plans.flat_map(planned => planned.flight.locks)
  pounds = plans.flat_map(planned => planned.flight.pounds)
  traffic = plans.flat_map(planned => planned.boats)

  // One unit further is refused, so this fails if a limit is widened and the plans aren't.
  beyond = each(-1, 1)
  (centimeter, decimeter) = (Meters.units(beyond), RoughMeters.units(beyond))
  expect locks.any(built => flight.ChamberLength.of(built.length + beyond) is none)
  expect locks.any(built => flight.ChamberWidth.of(built.width + decimeter) is none)
  expect locks.any(built => Fall.of(built.fall + centimeter) is none)
  expect pounds.any(pound => flight.PoundLength.of(pound.length + beyond) is none)
  expect pounds.any(pound => flight.PoundWidth.of(pound.width + decimeter) is none)
  expect pounds.any(pound => flight.WeirHeight.of(pound.weir_height + centimeter) is none)
  expect pounds.any(pound => flight.BelowWeir.of(pound.starts_below_weir + centimeter) is none)
  expect traffic.any(boat => Draft.of(boat.draft + centimeter) is none)
  expect plans.any(planned => Allowance.of(planned.allowance + centimeter) is none)

  expect pounds.any(pound => pound.starts_below_weir == pound.weir_height)
  expect plans.any(planned => planned.is_full() and planned.flight.locks.size == most_locks)
}
