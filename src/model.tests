// Compares whole quotes, on generated catalogs, with a model that handles one unit at a time.
import ./amounts { Fine, Money, Quantity }
import ./catalog { Catalog, Discount, Draft, Group, Option, Part, PartKind }
import ./items { Source }
import ./lines { Basis, Line }
import ./quoting { Terms, quote }
import ./refusal { Reason, Refusal, Span }
import ./report { quote_text }
import ./sample { sample }
import ./warning { Warning }
import ./ways { best_way, can_house_by_adding }

table Id   | kind: PartKind {
  cpu      | :module
  io       | :module
  plug     | :accessory
  rack_a   | :rack
  rack_b   | :rack
  supply_a | :supply
  supply_b | :supply
}

type Small = Int where 1 <= it <= 3
type Bulk = Int where 0 <= it <= 4  // A supply may take no slot, or more than any module.
type Number = Int where 0 <= it <= 999
type Offer = Int where 0 <= it <= 9999  // It may be more or less than a price.
type Whole = Int where 0 <= it <= 100

data Stats { cents: Number, size: Small, bulk: Bulk, power: Small, grams: Number }
data Choice { cents: Number, percent: Whole?, requires: [(Id, Small)?; 2], includes: (Id, Small)? }

// Each choice is the only option of its own one-character group. A fifth bans a part.
// The parts in `never_added` only come with an option.
data World {
  stats: [Stats; 7],
  choices: [Choice; 4],
  banned: Id?,
  never_added: [Id?; 2],
  discounts: [Whole; 2],
  copper: Number,
  trade_in: Offer?,
}

const base_copper = 150

fn World.of(self, id: Id) -> Stats { @stats[Int(id)] }

fn World.slots(self, id: Id) -> Int {
  match id.kind {
    :module => @of(id).size
    :rack => 2 * @of(id).size + @of(id).power - 2
    :supply => @of(id).bulk
    :accessory => 0
  }
}

fn World.watts(self, id: Id) -> Int {
  match id.kind {
    :module => @of(id).power
    :supply => 3 * @of(id).power
    :accessory => @of(id).power - 1
    :rack => 0
  }
}

fn units(entries: [(Id, Small)?]) -> List<Id> {
  entries.flat_map(entry => if entry is some((id, count)) { List.filled(count, id) } else { [] })
}

fn counted(ids: [Id]) -> Map<Text, Quantity> {
  Map.of(ids, id => ("{id.name}", ids.count(other => other == id)))
}

fn World.catalog(self) -> Catalog {
  parts = Map.of(
    Id.all,
    id => (
      "{id.name}",
      Part {
        name: id.name,
        kind: id.kind,
        price: Money.units(@of(id).cents),
        slots: @slots(id),
        watts: Fine.units(@watts(id) * 10_000),
        copper_kg: Fine.units(@of(id).grams * 10),
        added_as_needed: not @never_added.has(id),
      },
    ),
  )

  var options = @choices.map(choice => Option {
    name: "choice",
    price: Money.units(choice.cents),
    charge_percent: choice.percent.map(percent => Fine.units(percent * 10_000)),
    requires: counted(units(choice.requires)),
    includes: counted(units([choice.includes])),
  })

  options.push(Option { name: "ban", rules_out: if @banned is some(id) { [id.name] } else { [] } })

  var groups = List<Group>()
  for at, option in options {
    groups.push(Group { name: "{at}", options: Map.of_pairs([("x", option)]) })
  }

  Catalog.new(Draft {
    currency: "EUR",
    copper_base_per_kg: Fine.units(base_copper * 100),
    parts,
    groups,
  })
}

// The index of the first unit that finds no room, if there is one.
fn World.homeless(self, ids: [Id]) -> Int? {
  var free = ids.filter(id => id.kind == :rack).map(id => @slots(id))
  for width in reverse 1..=4 {
    for at, id in ids {
      if id.kind == :rack or @slots(id) != width { continue }
      free[free.find_where(slots => slots >= width) else return at] -= width
    }
  }

  none
}

fn World.lacking(self, ids: [Id]) -> Int {
  ids.sum(id => if id.kind == :supply { -@watts(id) } else { @watts(id) })
}

fn World.addable(self, kind: PartKind) -> List<Id> {
  Id.all.filter(id => id.kind == kind and id != @banned and not @never_added.has(id))
}

fn Choice.brings(self) -> List<Id> { units(@requires) + units([@includes]) }

fn World.draws(self, id: Id) -> Bool { id.kind != :supply and @watts(id) > 0 }

const ban_position = 4

fn span_at(position: Int) -> Span { Span { start: position, end: position + 1 } }

fn World.positions(self, matters: fn(Choice) -> Bool) -> List<Int> {
  [0, 1, 2, 3].filter(at => matters(@choices[at]))
}

fn World.last_to_bring(self, matters: fn(Id) -> Bool) -> Span {
  span_at(@positions(choice => choice.brings().any(matters)).last() else panic("one brings it"))
}

// Each way to house the units by the quick rule, as the racks that it adds.
fn World.housings(self, ids: [Id]) -> List<List<Id>> {
  var ways = List<List<Id>>()
  if @homeless(ids) is none { ways.push([]) }
  for rack in @addable(:rack) {
    var added = List<Id>()
    for _ in ids {
      if @homeless(ids + added) is not none { added.push(rack) }
    }

    if @homeless(ids + added) is none { ways.push(added) }
  }

  ways
}

// The parts of README.md's limit that the controller passes. A world's parts are always few and
// narrow enough.
fn World.passed(self, ids: [Id]) -> List<Warning> {
  var passed = @addable(:supply)
    .filter(supply => 8 * @watts(supply) < @lacking(ids))
    .map(supply => Warning.weak_supply(supply.name))
  if ids.count(id => id.kind != :rack and @slots(id) > 0) > 32 { passed.push(:many_modules) }
  passed
}

fn World.parts(self, ids: [Id]) -> List<Part> {
  catalog = @catalog() catch e { panic("{e.message}") }
  parts = catalog.parts.values()
  ids.map(id => parts[Int(id)])
}

fn World.best_way(self, ids: [Id]) -> List<Id>? {
  way = try best_way(@parts(ids), @parts(@addable(:rack) + @addable(:supply)))
  way.filter_map(part => Id.from_name(part.name))
}

// The cheapest racks and supplies to add.
fn World.additions(self, ids: [Id]) -> List<Id> fails Refusal {
  var powered: List<List<Id>> = [[]]
  if @lacking(ids) > 0 {
    powered = @addable(:supply).map(supply => {
      var added = List<Id>()
      while @lacking(ids + added) > 0 { added.push(supply) }
      added
    })
  }

  last_tried = powered.last() else {
    reason = Reason.no_supply(Fine.units(@lacking(ids) * 10_000))
    fail Refusal { at: @last_to_bring(id => @draws(id)), reason }
  }

  is_exact = @passed(ids).is_empty()
  best = if is_exact {
    @best_way(ids)
  } else {
    powered
      .flat_map(supplies => @housings(ids + supplies).map(racks => racks + supplies))
      .min_by(way => way.sum(id => @of(id).cents))
  }

  best else {
    is_housed = if is_exact {
      can_house_by_adding(@parts(ids), @parts(@addable(:rack)))
    } else {
      not @housings(ids).is_empty()
    }

    if not is_housed {
      part = ids[@homeless(ids) else panic("they didn't fit")]
      fail Refusal { at: @last_to_bring(id => id == part), reason: :no_rack(part.name) }
    }

    fail Refusal { at: @last_to_bring(id => @draws(id)), reason: :no_rack(last_tried[0].name) }
  }
}

fn percent_of(cents: Int, percent: Int) -> Int { (cents * percent + 50) / 100 }

fn line(name: Str, basis: Basis, cents: Int, positions: [Int]) -> Line {
  var sorted = positions.sorted()
  sorted.dedup()
  Line { name, basis, amount: Money.units(cents), causes: sorted.map(span_at) }
}

fn World.part_line(self, id: Id, quantity: Int, source: Source, positions: [Int]) -> Line {
  each = if source == :included { 0 } else { @of(id).cents }
  line(id.name, :part(id.name, quantity, Money.units(each), source), each * quantity, positions)
}

fn share(percent: Int, cents: Int) -> Basis {
  :share(Fine.units(percent * 10_000), Money.units(cents))
}

// One unit of a part, and the positions in the code that it's due to.
data Unit { id: Id, source: Source, positions: List<Int> }

fn World.ordered(self) -> List<Unit> {
  included = @choices.flat_map(choice => units([choice.includes]))
  var unused = copy included
  var ordered = included.map(id => Unit {
    id,
    source: :included,
    positions: @positions(choice => units([choice.includes]).has(id)),
  })

  for id in @choices.flat_map(choice => units(choice.requires)) {
    if unused.find(id) is some(at) {
      _ = unused.remove(at)
    } else {
      positions = @positions(choice => units(choice.requires).has(id))
      ordered.push(Unit { id, source: :required, positions })
    }
  }

  ordered.sorted_by(unit => Int(unit.id))
}

fn positions_of(among: [Unit], matters: fn(Id) -> Bool) -> List<Int> {
  among.filter(unit => matters(unit.id)).flat_map(unit => unit.positions)
}

// An added unit is due to whatever uses it, and to a ban on another of its kind.
fn World.delivered(self) -> List<Unit> fails Refusal {
  if @positions(choice => choice.brings().any(id => id == @banned)).first() is some(at) {
    fail Refusal { at: span_at(ban_position), reason: :incompatible("ban", "choice", span_at(at)) }
  }

  ordered = @ordered()
  added = @additions(ordered.map(unit => unit.id))
  ban: List<Int> = [ban_position]
  supplies = added.filter(id => id.kind == :supply).map(id => Unit {
    id,
    source: :added,
    positions: positions_of(ordered, other => @draws(other))
      + ban.filter(_ => @banned?.kind == :supply),
  })

  racks = added.filter(id => id.kind == :rack).map(id => Unit {
    id,
    source: :added,
    positions: positions_of(ordered + supplies, other => other.kind != :rack and @slots(other) > 0)
      + ban.filter(_ => @banned?.kind == :rack),
  })

  ordered + racks + supplies
}

fn World.terms(self) -> Terms {
  Terms {
    discounts: @discounts.map(off => Discount { name: "{off}", percent: Fine.units(off * 10_000) }),
    copper_per_kg: Fine.units(@copper * 100),
    trade_in: Money.units(@trade_in else 0),
  }
}

// It may name any part of the limit that's passed.
fn expect_warning(world: World, warning: Warning?, is_at_stake: Bool) {
  passed = world.passed(world.ordered().map(unit => unit.id))
  if warning is some(given) {
    expect is_at_stake and passed.has(given)
  } else {
    expect not is_at_stake or passed.is_empty()
  }
}

fn expect_agreement(world: World) {
  delivered = world.delivered() catch expected {
    _ = quote(world.catalog(), "xxxxx", world.terms()) catch Refusal(refusal) {
      expect Refusal { ..refusal, warning: none } == expected
      expect_warning(world, refusal.warning, is_at_stake: expected.reason is :no_rack(_))
      return
    }

    panic("it should have been refused at {expected.message()}")
  }

  priced = quote(world.catalog(), "xxxxx", world.terms())
  has_additions = delivered.any(unit => unit.source == :added)
  expect_warning(world, priced.configuration.warning, is_at_stake: has_additions)

  options = world
    .positions(choice => choice.cents > 0)
    .map(at => line("choice", :option, world.choices[at].cents, [at]))
  parts = delivered
    .chunks_by(unit => (unit.id, unit.source))
    .map(run => world.part_line(run[0].id, run.size, run[0].source, run[0].positions))
  expect priced.hardware == options + parts

  hardware = world.choices.sum(choice => choice.cents)
    + delivered.filter(unit => unit.source != :included).sum(unit => world.of(unit.id).cents)
  expect priced.hardware_price.units == hardware

  var net = hardware, charges = List<Line>(), discounts = List<Line>()
  for at, choice in world.choices {
    percent = choice.percent else continue
    charges.push(line("choice", share(percent, hardware), percent_of(hardware, percent), [at]))
    net += percent_of(hardware, percent)
  }

  expect priced.charges == charges and priced.list_price.units == net

  for off in world.discounts {
    discounts.push(Line {
      name: "{off}",
      basis: share(off, net),
      amount: Money.units(-percent_of(net, off)),
      causes: [Span { start: 0, end: 5 }],
    })

    net -= percent_of(net, off)
  }

  if world.trade_in is some(offered) and offered > 0 {
    rest = max(net - offered, 0)
    discounts.push(Line {
      name: "Trade-in discount",
      basis: :offered(Money.units(offered)),
      amount: Money.units(rest - net),
      causes: [Span { start: 0, end: 5 }],
    })

    net = rest
  }

  expect priced.discounts == discounts and priced.discounted_price.units == net

  grams = delivered.sum(unit => world.of(unit.id).grams)
  rate = max(world.copper - base_copper, 0)
  copper = (grams * rate + 500) / 1000
  expect priced.net_price.units == net + copper
  if grams == 0 {
    expect priced.surcharges.is_empty()
  } else {
    basis = Basis.metal(Fine.units(grams * 10), Fine.units(rate * 100))
    positions = positions_of(delivered, id => world.of(id).grams > 0)
    expect priced.surcharges == [line("Copper surcharge", basis, copper, positions)]
  }
}

test "a quote agrees with the model, line by line" (world: World) { expect_agreement(world) }

// Most worlds have room for everything. Here only a rack that an option brings has a second slot.
test "a lack of room is refused as in the model" (world: World) {
  var cramped = World { ..world, banned: none, never_added: [Id.rack_b, none] }
  cramped.stats[Int(Id.rack_a)] = Stats { ..world.of(:rack_a), size: 1, power: 1 }
  expect_agreement(cramped)
}

fn printed_rows(lines: [Line], total_name: Str, total: Money) -> List<Text> {
  rows = lines.map(line => {
    basis = match line.basis {
      :option => "option"
      :part(id, quantity, _, :included) => "{quantity} {id}, included"
      :part(id, quantity, each, _) => "{quantity} {id} at {each}"
      :share(percent, base) => "{percent.units / 10_000}% of {base}"
      :metal(weight, rate) => "{F64(weight.units) / 10_000.0} kg at {F64(rate.units) / 10_000.0}/kg"
      :offered(amount) => "{amount} offered"
    }

    causes =
      line.causes.map(span => if span.end - span.start == 5 { "xxxxx@1-5" } else { "x@{span.end}" })
    "{line.name} {basis} {line.amount} {causes.join(" ")}"
  })

  if rows.is_empty() and total_name != "Net price" { [] } else { rows + ["{total_name} {total}"] }
}

test "the printed quote shows each line, total and rack that was worked out" (world: World) {
  priced = quote(world.catalog(), "xxxxx", world.terms()) catch Refusal(_) { return }
  ids = world.delivered().map(unit => unit.id)
  drawn = ids.filter(id => id.kind != :supply).sum(id => world.watts(id))
  racks = priced.configuration.layout.map(bay => {
    used = bay.modules.sum(fitting => fitting.slots * fitting.count)
    each = if bay.count > 1 { " in each" } else { "" }
    modules = bay.modules.map(fitting => " {fitting.count} {fitting.id}").join(",")
    "{bay.count} {bay.rack_id} {used} of {bay.slots} slots{each}{modules}"
  })

  var rows: List<Text> = ["Quote for xxxxx", "", "Item Basis EUR Characters"]
  rows += printed_rows(priced.hardware, "Hardware", priced.hardware_price)
  rows += printed_rows(priced.charges, "List price", priced.list_price)
  rows += printed_rows(priced.discounts, "After discounts", priced.discounted_price)
  rows += printed_rows(priced.surcharges, "Net price", priced.net_price)
  rows.push("")
  rows += racks
  rows.push("Power {drawn} of {drawn - world.lacking(ids)} W")
  expect quote_text(priced).lines().map(row => row.words().list().join(" ")) == rows
}

test "of all the example's codes, just those that break a rule are refused" {
  catalog = sample()
  letters = ["X", "D", "R", "M"]
  pairs = letters.flat_map(first => letters.map(second => first + second))
  processor = each("C1", "C2", "K1")
  voltage = each("A", "D")
  coating = each("0", "1", "2")
  for io in pairs.flat_map(first => pairs.map(second => first + second)) {
    code = "RC5-{processor}{voltage}-{io}-{coating}B"
    is_wrong = (processor == "K1" and voltage == "A")
      or (processor != "C2" and io.contains("M"))
      or (coating == "2" and io.contains("R"))
    if is_wrong {
      expect quote(catalog, code, Terms { copper_per_kg: 9 }) fails Refusal { .. }
    } else {
      _ = quote(catalog, code, Terms { copper_per_kg: 9 })
    }
  }
}
