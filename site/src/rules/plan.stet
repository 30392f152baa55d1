// Everything that the keeper types in.
import json { Json }
import ./boats { Allowance, Boat, Direction, Draft }
import ./flight { Flight, Name }

// It would be a hard morning's work to pass even this many.
pub const most_boats = 20

pub data Plan { flight: Flight, boats: List<Boat>, allowance: Allowance }
  where boats.size <= most_boats and have_distinct_ids(boats)

pub Plan is Json

fn have_distinct_ids(traffic: [Boat]) -> Bool {
  traffic.all(boat => traffic.count(other => other.id == boat.id) == 1)
}

pub fn Plan.is_full(self) -> Bool { @boats.size == most_boats }

// Puts a boat at the end of the order.
pub fn Plan.with_new_boat(self, name: Name, direction: Direction, draft: Draft) -> Plan {
  require not @is_full()

  var id = 0
  while @boats.any(boat => boat.id == id) { id += 1 }
  Plan { ..self, boats: @boats + [Boat { id, name, direction, draft }] }
}

pub fn Plan.with_changed_boat(self, changed: Boat) -> Plan {
  Plan { ..self, boats: @boats.map(boat => if boat.id == changed.id { changed } else { boat }) }
}

pub fn Plan.without_boat(self, id: Int) -> Plan {
  Plan { ..self, boats: @boats.filter(boat => boat.id != id) }
}

pub fn swapped(order: [Boat], first: Size, second: Size) -> List<Boat> {
  require first < order.size and second < order.size
  claim result.size == order.size
    and result[first] == order[second]
    and result[second] == order[first]
  claim every at in 0..order.size { at == first or at == second or result[at] == order[at] }

  var changed: List<Boat> = order
  changed.swap(first, second)
  changed
}
