// Everything that the keeper types in.
import ./boats { Allowance, Boat }
import ./flight { Flight }

pub const most_boats = 20

pub data Plan { flight: Flight, boats: List<Boat>, allowance: Allowance }
  where boats.size <= most_boats
