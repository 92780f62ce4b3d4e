// Searches for the best way to house an ordinary controller. It only proposes a plan, which sizing
// and layout then carry out, so that no slip here could overfill a rack.
//
// Racks are filled one at a time. All that matters to the later ones is how many modules of each
// width are still waiting, so of the ways that leave the same load, only the best is kept.
import ./amounts { Count }
import ./items { Item }
import ./layout { Batch }
import ./limit { most_modules, most_supplies }

type Few = u8 where it <= most_modules + most_supplies

// How many modules and supplies there are of one, two, three and four slots.
data Load { singles: Few = 0, doubles: Few = 0, triples: Few = 0, quads: Few = 0 }

// Some added parts. Of two ways, the one that's less wins. `parts` has each unit's position among
// the offers, in order, so the lesser list has more of the first part in which they differ.
type Way { cents: i128 = 0, racks: Size = 0, supplies: Size = 0, parts: List<Size> = [] }
  claim @racks + @supplies == @parts.size and 0 <= @cents <= @parts.size * Int.max_value()

Way is Ordered

// A way that began with one choice of supplies, and what it has put in each rack so far.
data Attempt { way: Way, choice: Size, fills: List<Load> }

// The best attempt that leaves each load waiting.
type Attempts = Map<Load, Attempt>

// Which choice of supplies to add, the position among the offers of each added unit, and in what
// order to place the modules.
pub data Plan { choice: Size, parts: List<Size>, batches: List<Batch> }

// `offers` has the models that may be added, in the catalog's order, and each of the `choices` has
// enough supplies from among them. Returns none if there's no way to house any choice.
pub fn best_plan(items: [Item], offers: [Item], choices: [List<Item>]) -> Plan? {
  ordered = try Load {}.with_items(items)
  var attempts = Attempts()
  for choice, supplies in choices {
    load = ordered.with_items(supplies) else continue
    way = way_of(supplies, offers)
    if is_best(attempts, load, way) { attempts[load] = Attempt { way, choice, fills: [] } }
  }

  for item in items {
    if item.part.kind == :rack { fill_own_racks(edit attempts, item) }
  }

  for position, offer in offers {
    if offer.part.kind == :rack { fill_added_racks(edit attempts, offer, position) }
  }

  best = try attempts.get(Load {})
  Plan {
    choice: best.choice,
    parts: best.way.parts,
    batches: best.fills.flat_map(fill => fill.batches()),
  }
}

// Returns none if the items are beyond the limits.
fn Load.with_items(self, items: [Item]) -> Load? {
  var load = self
  for item in items {
    if item.part.slots_taken() == 0 { continue }
    count = try Few.of(item.quantity)
    match item.part.slots {
      1 => load.singles = try Few.of(load.singles + count)
      2 => load.doubles = try Few.of(load.doubles + count)
      3 => load.triples = try Few.of(load.triples + count)
      4 => load.quads = try Few.of(load.quads + count)
      else => return none
    }
  }

  load
}

fn way_of(supplies: [Item], offers: [Item]) -> Way {
  var way = Way {}
  for position, offer in offers {
    units = supplies.first_where(item => item.id == offer.id)?.quantity else continue
    for _ in 0..units { way.add(offer, position) }
  }

  way
}

fn Way.add(edit self, offer: Item, position: Size) {
  @parts.push(position)
  @parts.sort()
  @cents += offer.part.price.units
  if offer.part.kind == :rack { @racks += 1 } else { @supplies += 1 }
}

fn is_best(attempts: Attempts, load: Load, way: Way) -> Bool {
  known = attempts.get(load) else return true
  way < known.way
}

// It stops once more racks would stay empty, so a huge quantity takes no longer.
fn fill_own_racks(edit attempts: Attempts, racks: Item) {
  for _ in 0..racks.quantity {
    if not attempts.any((load, _) => load.has_one_within(racks.part.slots)) { return }
    var next = Attempts()
    for load, attempt in attempts { fill_rack(edit next, load, attempt, racks.part.slots) }
    attempts = next
  }
}

// A rack only makes a load smaller. So if the largest go first, each is at its best by its turn,
// and is carried on just once.
fn fill_added_racks(edit attempts: Attempts, offer: Item, position: Size) {
  for size in reverse 1..=most_modules + most_supplies {
    var due = attempts.filter((load, _) => load.size() == size)
    for load, edit attempt in due {
      attempt.way.add(offer, position)

      // More racks can't make up for being behind a way that has housed everything.
      if is_best(attempts, Load {}, attempt.way) {
        fill_rack(edit attempts, load, attempt, offer.part.slots)
      }
    }
  }
}

// Carries the attempt on, with every fill of one more rack.
fn fill_rack(edit attempts: Attempts, load: Load, attempt: Attempt, slots: Count) {
  load.for_each_fill(slots, (fill, rest) => {
    if is_best(attempts, rest, attempt.way) {
      attempts[rest] = Attempt { ..attempt, fills: attempt.fills + [fill] }
    }
  })
}

// Visits each fill of a rack that's worth trying, with the load that it leaves.
fn Load.for_each_fill(self, slots: Count, visit: fn(Load, Load)) {
  for quads in reverse 0..=min(@quads, slots / 4) {
    after_quads = slots - 4 * quads
    for triples in reverse 0..=min(@triples, after_quads / 3) {
      // It's never worse to take a double than singles, which could swap places with it.
      after_triples = after_quads - 3 * triples
      doubles = min(@doubles, after_triples / 2)
      singles = min(@singles, after_triples - 2 * doubles)
      fill = Load {
        singles: u8(singles),
        doubles: u8(doubles),
        triples: u8(triples),
        quads: u8(quads),
      }

      rest = Load {
        singles: @singles - fill.singles,
        doubles: @doubles - fill.doubles,
        triples: @triples - fill.triples,
        quads: @quads - fill.quads,
      }

      // Nor is it ever better to leave a module waiting that there's room for, and fewer triples
      // would only leave more room.
      if rest.has_one_within(after_triples - 2 * doubles - singles) { break }
      visit(fill, rest)
    }
  }
}

fn Load.size(self) -> Count { @singles + @doubles + @triples + @quads }

fn Load.has_one_within(self, slots: Count) -> Bool {
  (slots >= 1 and @singles > 0)
    or (slots >= 2 and @doubles > 0)
    or (slots >= 3 and @triples > 0)
    or (slots >= 4 and @quads > 0)
}

fn Load.batches(self) -> List<Batch> {
  [
    Batch { slots: 4, count: @quads },
    Batch { slots: 3, count: @triples },
    Batch { slots: 2, count: @doubles },
    Batch { slots: 1, count: @singles },
  ]
}
