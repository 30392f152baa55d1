// An invented flight and its traffic, which the page opens with. Each of its two short pounds lies
// above a deep lock and below a shallow one.
import ./boats { Boat }
import ./flight { Flight, Lock, Pound }
import ./plan { Plan }

const sample_flight = Flight {
  locks: [
    Lock { name: "Top Lock", length: 22, width: 2.2, fall: 2.4, starts_full: true },
    Lock { name: "Little Lock", length: 22, width: 2.2, fall: 1.6, starts_full: false },
    Lock { name: "Deep Lock", length: 22, width: 2.2, fall: 3.6, starts_full: false },
    Lock { name: "Mill Lock", length: 23, width: 2.3, fall: 1.8, starts_full: true },
    Lock { name: "River Lock", length: 23, width: 2.3, fall: 2.9, starts_full: false },
  ],
  pounds: [
    Pound {
      name: "Orchard Pound",
      length: 140,
      width: 9.0,
      weir_height: 1.4,
      starts_below_weir: 0.05,
    },
    Pound {
      name: "Smithy Pound",
      length: 70,
      width: 9.0,
      weir_height: 1.55,
      starts_below_weir: 0.08,
    },
    Pound {
      name: "Long Pound",
      length: 320,
      width: 10.0,
      weir_height: 1.35,
      starts_below_weir: 0.03,
    },
    Pound {
      name: "Kiln Pound",
      length: 60,
      width: 8.0,
      weir_height: 1.55,
      starts_below_weir: 0.25,
    },
  ],
}

pub const sample_plan = Plan {
  flight: sample_flight,
  boats: [
    Boat { id: 0, name: "Kingfisher", direction: :up, draft: 0.6 },
    Boat { id: 1, name: "Marigold", direction: :up, draft: 0.75 },
    Boat { id: 2, name: "Old Collier", direction: :up, draft: 1.05 },
    Boat { id: 3, name: "Wren", direction: :down, draft: 0.55 },
    Boat { id: 4, name: "Tansy", direction: :down, draft: 0.7 },
    Boat { id: 5, name: "Perseverance", direction: :down, draft: 0.95 },
  ],
  allowance: 0.1,
}
