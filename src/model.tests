// Compares whole quotes, on generated catalogs, with a model that handles one unit at a time.
import ./amounts { Fine, Money, Quantity }
import ./catalog { Catalog, Discount, Draft, Group, Option, Part, PartKind }
import ./lines { Line }
import ./quoting { Terms, quote }
import ./refusal { Refusal }
import ./sample { sample }

table Id   | kind: PartKind {
  cpu      | :module
  io       | :module
  plug     | :accessory
  rack_a   | :rack
  rack_b   | :rack
  supply_a | :supply
  supply_b | :supply
}

type Small = Int where 1 <= it <= 3
type Number = Int where 0 <= it <= 999
type Whole = Int where 0 <= it <= 100

data Stats { cents: Number, size: Small, power: Small, grams: Number }
data Choice { cents: Number, percent: Whole?, requires: [(Id, Small)?; 2], includes: (Id, Small)? }

// Each choice is the only option of its own one-character group. A fifth bans a part.
data World {
  stats: [Stats; 7],
  choices: [Choice; 4],
  banned: Id?,
  discounts: [Whole; 2],
  copper: Number,
}

const base_copper = 150

fn World.of(self, id: Id) -> Stats { @stats[Int(id)] }

fn World.slots(self, id: Id) -> Int {
  match id.kind {
    :module => @of(id).size
    :rack => 2 * @of(id).size + @of(id).power - 2
    :supply => @of(id).size - 1
    :accessory => 0
  }
}

fn World.watts(self, id: Id) -> Int {
  match id.kind {
    :module => @of(id).power
    :supply => 3 * @of(id).power
    :accessory => @of(id).power - 1
    :rack => 0
  }
}

fn units(entries: [(Id, Small)?]) -> List<Id> {
  entries.flat_map(entry => if entry is some((id, count)) { List.filled(count, id) } else { [] })
}

fn counted(ids: [Id]) -> Map<Text, Quantity> {
  Map.of(ids, id => ("{id.name}", ids.count(other => other == id)))
}

fn World.catalog(self) -> Catalog {
  parts = Map.of(
    Id.all,
    id => (
      "{id.name}",
      Part {
        name: id.name,
        kind: id.kind,
        price: Money.units(@of(id).cents),
        slots: @slots(id),
        watts: Fine.units(@watts(id) * 10_000),
        copper_kg: Fine.units(@of(id).grams * 10),
      },
    ),
  )

  var options = @choices.map(choice => Option {
    name: "choice",
    price: Money.units(choice.cents),
    charge_percent: choice.percent.map(percent => Fine.units(percent * 10_000)),
    requires: counted(units(choice.requires)),
    includes: counted(units([choice.includes])),
  })

  options.push(Option { name: "ban", rules_out: if @banned is some(id) { [id.name] } else { [] } })

  var groups = List<Group>()
  for at, option in options {
    groups.push(Group { name: "{at}", options: Map.of_pairs([("x", option)]) })
  }

  Catalog.new(Draft {
    currency: "EUR",
    copper_base_per_kg: Fine.units(base_copper * 100),
    parts,
    groups,
  })
}

fn World.fits(self, ids: [Id]) -> Bool {
  var free = ids.filter(id => id.kind == :rack).map(id => @slots(id))
  for width in reverse 1..=3 {
    for _ in ids.filter(id => id.kind != :rack and @slots(id) == width) {
      free[free.find_where(slots => slots >= width) else return false] -= width
    }
  }

  true
}

// The cheapest supplies and racks to add, or none if no rack will do.
fn World.additions(self, ids: [Id]) -> List<Id>? {
  var ways = List<List<Id>>()
  for supply in Id.all.filter(id => id.kind == :supply and id != @banned) {
    for rack in Id.all.filter(id => id.kind == :rack and id != @banned) {
      var added = List<Id>()
      while (ids + added).sum(id => if id.kind == :supply { @watts(id) } else { -@watts(id) }) < 0 {
        added.push(supply)
      }

      for _ in 0..ids.size + added.size {
        if not @fits(ids + added) { added.push(rack) }
      }

      if @fits(ids + added) { ways.push(added) }
    }
  }

  ways.min_by(way => way.sum(id => @of(id).cents))
}

fn percent_of(cents: Int, percent: Int) -> Int { (cents * percent + 50) / 100 }

fn positions(line: Line) -> List<Int> { line.causes.map(span => span.start) }

test "a quote agrees with the model" (world: World) {
  included = world.choices.flat_map(choice => units([choice.includes]))
  var unused = copy included, bought = List<Id>()
  for id in world.choices.flat_map(choice => units(choice.requires)) {
    if unused.find(id) is some(at) { _ = unused.remove(at) } else { bought.push(id) }
  }

  terms = Terms {
    discounts: world.discounts.map(off => Discount {
      name: "off",
      percent: Fine.units(off * 10_000),
    }),
    copper_per_kg: Fine.units(world.copper * 100),
  }

  ordered = (included + bought).sorted_by(id => Int(id))
  if ordered.any(id => id == world.banned) {
    expect quote(world.catalog(), "xxxxx", terms) fails Refusal {
      reason: :incompatible(_, _, _),
      ..,
    }

    return
  }

  added = world.additions(ordered) else {
    expect quote(world.catalog(), "xxxxx", terms) fails Refusal { reason: :no_rack(_), .. }
    return
  }

  hardware =
    world.choices.sum(choice => choice.cents) + (bought + added).sum(id => world.of(id).cents)
  var net = hardware + world.choices.sum(choice => percent_of(hardware, choice.percent else 0))
  for off in world.discounts { net -= percent_of(net, off) }
  grams = (ordered + added).sum(id => world.of(id).grams)
  net += (grams * max(world.copper - base_copper, 0) + 500) / 1000

  priced = quote(world.catalog(), "xxxxx", terms)
  expect priced.hardware_price.units == hardware
  expect priced.net_price.units == net

  for line in priced.hardware {
    :part(name, quantity, _, source) = line.basis else continue
    id = Id.from_name(name) else panic("every part has an Id")
    expect quantity == match source {
      :included => included.count(other => other == id)
      :required => bought.count(other => other == id)
      :added => added.count(other => other == id)
    }

    if source == :added { continue }
    expect positions(line) == [0, 1, 2, 3].filter(at => {
      choice = world.choices[at]
      if source == :included {
        units([choice.includes]).has(id)
      } else {
        units(choice.requires).has(id)
      }
    })
  }
}

test "of all the example's codes, just those that break a rule are refused" {
  catalog = sample()
  letters = ["X", "D", "R", "M"]
  pairs = letters.flat_map(first => letters.map(second => first + second))
  processor = each("C1", "C2", "K1")
  voltage = each("A", "D")
  coating = each("0", "1", "2")
  for io in pairs.flat_map(first => pairs.map(second => first + second)) {
    code = "RC5-{processor}{voltage}-{io}-{coating}B"
    is_wrong = (processor == "K1" and voltage == "A")
      or (processor != "C2" and io.contains("M"))
      or (coating == "2" and io.contains("R"))
    if is_wrong {
      expect quote(catalog, code, Terms { copper_per_kg: 9 }) fails Refusal { .. }
    } else {
      _ = quote(catalog, code, Terms { copper_per_kg: 9 })
    }
  }
}
