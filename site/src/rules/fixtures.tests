// A small flight in round numbers, so that every answer can be worked out in the head.
import ./flight { Fall, Flight, Lock, Pound }

// Its chamber is 50 m², so each meter of fall is 50 m³.
pub fn lock(name: Str, fall: Fall, starts_full: Bool = false) -> Lock {
  Lock { name, length: 20, width: 2.5, fall, starts_full }
}

// Upper is 500 m², and holds 700 m³ of a possible 750. Lower is 1,000 m², and is brim full.
pub const upper = Pound {
  name: "Upper",
  length: 50,
  width: 10.0,
  weir_height: 1.5,
  starts_below_weir: 0.1,
}

pub const lower = Pound {
  name: "Lower",
  length: 125,
  width: 8.0,
  weir_height: 1.3,
  starts_below_weir: 0.0,
}

// The lockfuls are 100, 200 and 50 m³, and every lock starts empty.
pub const small_flight = Flight {
  locks: [lock("Top", 2.0), lock("Deep", 4.0), lock("Foot", 1.0)],
  pounds: [upper, lower],
}
