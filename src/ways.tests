// A slow model of the rule for added racks and supplies. It tries every way, one unit at a time.
import ./catalog { Part }

// The units to add, racks first. `offered` has the models that may be added, in the catalog's
// order.
pub fn best_way(ordered: [Part], offered: [Part]) -> List<Part>? {
  racks = offered.filter(part => part.kind == :rack)
  ways = powerings(ordered, offered.filter(part => part.kind == :supply)).flat_map(supplies => {
    units = ordered + supplies
    housings(units, racks, units.count(takes_slots)).map(added => added + supplies)
  })

  ways.min_by(
    way => (
      way.sum(part => part.price.units),
      way.count(part => part.kind == :rack),
      way.count(part => part.kind == :supply),
      offered.map(model => -way.count(part => part == model)),
    )
  )
}

pub fn can_house_by_adding(units: [Part], racks: [Part]) -> Bool {
  not housings(units, racks, units.count(takes_slots)).is_empty()
}

fn takes_slots(part: Part) -> Bool { part.kind != :rack and part.slots > 0 }

// Each way to add at most `most` racks until the units are housed.
fn housings(units: [Part], racks: [Part], most: Int) -> List<List<Part>> {
  if can_house(units) { return [[]] }
  if most == 0 { return [] }
  var ways = List<List<Part>>()
  for at, rack in racks {
    ways += housings(units + [rack], racks[at..], most - 1).map(more => [rack] + more)
  }

  ways
}

// Each way to add supplies until no power is lacking.
fn powerings(units: [Part], supplies: [Part]) -> List<List<Part>> {
  lacking =
    units.sum(part => if part.kind == :supply { -part.watts.units } else { part.watts.units })
  if lacking <= 0 { return [[]] }
  var ways = List<List<Part>>()
  for at, supply in supplies {
    ways += powerings(units + [supply], supplies[at..]).map(more => [supply] + more)
  }

  ways
}

// The racks among the units have room for the others.
fn can_house(units: [Part]) -> Bool {
  racks = units.filter(part => part.kind == :rack).map(part => part.slots)
  widths = units.filter(takes_slots).map(part => part.slots)
  var dead_ends = Set<List<Int>>()
  fits(racks.sorted(), widths.sorted().reversed(), edit dead_ends)
}

// Tries the first module in each rack. `free` has each rack's free slots.
fn fits(free: List<Int>, widths: [Int], edit dead_ends: Set<List<Int>>) -> Bool {
  width = widths.first() else return true
  if free.sum() < widths.sum() or dead_ends.has(free) { return false }
  for at, slots in free {
    if slots < width or free[..at].has(slots) { continue }
    var after = copy free
    after[at] -= width
    if fits(after.sorted(), widths[1..], edit dead_ends) { return true }
  }

  dead_ends.add(free)
  false
}
