// The user's catalog: the parts, the groups of an order code and the discounts.
import json { Json }
import ./amounts { Count, Kilograms, Percent, PercentOff, Price, PricePerKg, Quantity, Watts }
import ./spelling { check_prices }

pub type PartKind = module | rack | supply | accessory

// A rack provides its `slots`, and a supply its `watts`. Any other part uses them.
pub data Part {
  name: Text,
  kind: PartKind,
  price: Price,
  slots: Count = 0,
  watts: Watts = 0,
  copper_kg: Kilograms = 0,
  added_as_needed: Bool = true,  // If false, only an option can bring this rack or supply.
}
  where kind != :module or slots > 0, "a module takes at least one slot",
    kind != :rack or slots > 0, "a rack has at least one slot",
    kind != :rack or watts == 0, "a rack has no watts",
    kind != :supply or watts > 0, "a supply has to give some watts",
    kind != :accessory or slots == 0, "an accessory takes no slots"

pub fn Part.slots_taken(self) -> Count {
  if @kind == :rack { 0 } else { @slots }
}

pub fn Part.watts_drawn(self) -> Watts {
  if @kind == :supply { 0 } else { @watts }
}

pub fn Part.watts_given(self) -> Watts {
  if @kind == :supply { @watts } else { 0 }
}

// Both `only_with` and `not_with` map a group's name to codes of that group.
pub data Option {
  name: Text,
  price: Price = 0,
  charge_percent: Percent? = none,
  requires: Map<Text, Quantity> = Map(),
  includes: Map<Text, Quantity> = Map(),
  rules_out: List<Text> = [],
  only_with: Map<Text, List<Text>> = Map(),
  not_with: Map<Text, List<Text>> = Map(),
}

pub fn Option.brings(self, part_id: Str) -> Bool {
  @requires.has(part_id) or @includes.has(part_id)
}

// In a code, a group is its prefix, and then `repeat` of its options' codes.
pub data Group { name: Text, prefix: Text = "", repeat: Quantity = 1, options: Map<Text, Option> }

// How many characters each of the group's codes has.
pub fn Group.width(self) -> Size {
  for code, _ in @options { return code.size }
  0
}

pub data Discount { name: Text, percent: PercentOff }

// A discount for an order of at least `from` controllers. One controller never gets any.
pub data VolumeStep { name: Text, from: Threshold, percent: PercentOff }
pub type Threshold = Int where it >= 2

// A catalog as its author wrote it, before it's checked. Each field for money in it is listed again
// in spelling.stet, which says why.
pub data Draft {
  currency: Text,
  copper_base_per_kg: PricePerKg,
  parts: Map<Text, Part>,
  groups: List<Group>,
  customers: Map<Text, List<Discount>> = Map(),
  volume_discounts: List<VolumeStep> = [],
}

Draft is Json

// A catalog whose codes can be read, and whose names all refer to something.
pub type Catalog {
  pub readonly currency: Text,
  pub readonly copper_base_per_kg: PricePerKg,
  pub readonly parts: Map<Text, Part>,
  pub readonly groups: List<Group>,
  pub readonly customers: Map<Text, List<Discount>>,
  pub readonly volume_discounts: List<VolumeStep>,
}
  claim not @groups.is_empty() and every group in @groups { has_one_width(group) }
  claim every group in @groups {
    every _, option in group.options { can_be_met(option, @parts) }
  }
  claim are_rising(@volume_discounts)

spec fn are_rising(steps: [VolumeStep]) -> Bool {
  every j in 0..steps.size, i in 0..j {
    steps[i].from < steps[j].from and steps[i].percent <= steps[j].percent
  }
}

pub spec fn has_one_width(group: Group) -> Bool {
  group.width() > 0 and every code, _ in group.options { code.size == group.width() }
}

// Each part that the option brings is listed, and isn't one that it rules out.
pub spec fn can_be_met(option: Option, parts: Map<Text, Part>) -> Bool {
  every id: Text {
    if has_part(option, id) { parts.has(id) and not option.rules_out.has(id) }
  }
}

pub spec fn has_part(option: Option, id: Str) -> Bool {
  option.requires.has(id) or option.includes.has(id)
}

pub data InvalidCatalog { message: Text }

// A misspelled field is refused, since skipping it could drop a requirement from every quote.
pub fn Catalog.read(source: [u8]) -> Catalog fails InvalidCatalog {
  draft = json.decode_strict<Draft>(source) catch e { fail InvalidCatalog { message: "{e}" } }
  check_prices(source) catch e { fail InvalidCatalog { message: "{e}" } }
  Catalog.new(draft)
}

pub fn Catalog.new(take draft: Draft) -> Catalog fails InvalidCatalog {
  claim if succeeds { says_the_same(result, old draft) }

  if draft.groups.is_empty() { fail InvalidCatalog { message: "there are no groups" } }
  for group in draft.groups {
    if draft.group_fault(group) is some(fault) {
      fail InvalidCatalog { message: "group {group.name}: {fault}" }
    }

    for code, option in group.options {
      if draft.option_fault(option) is some(fault) {
        fail InvalidCatalog { message: "group {group.name}, option {code}: {fault}" }
      }
    }
  }

  if steps_fault(draft.volume_discounts) is some(fault) {
    fail InvalidCatalog { message: "volume_discounts: {fault}" }
  }

  Draft { currency, copper_base_per_kg, parts, groups, customers, volume_discounts } = take draft
  Catalog { currency, copper_base_per_kg, parts, groups, customers, volume_discounts }
}

spec fn says_the_same(catalog: Catalog, draft: Draft) -> Bool {
  catalog.currency == draft.currency
    and catalog.copper_base_per_kg == draft.copper_base_per_kg
    and identical(catalog.parts, draft.parts)
    and identical(catalog.groups, draft.groups)
    and identical(catalog.customers, draft.customers)
    and identical(catalog.volume_discounts, draft.volume_discounts)
}

// The highest step that an order of this many controllers reaches.
pub fn Catalog.volume_discount(self, controllers: Count) -> Discount? {
  claim (result is none) == every step in @volume_discounts { controllers < step.from }
  claim if result is some(discount) {
    any step in @volume_discounts {
      is_best_reached(step, @volume_discounts, controllers)
        and discount.name == step.name
        and discount.percent == step.percent
    }
  }

  step = try @volume_discounts.last_where(each => each.from <= controllers)
  Discount { name: step.name, percent: step.percent }
}

// No other step that's reached is higher, or would take more off.
spec fn is_best_reached(step: VolumeStep, steps: [VolumeStep], controllers: Int) -> Bool {
  step.from <= controllers and every other in steps {
    if other.from <= controllers { other.from <= step.from and other.percent <= step.percent }
  }
}

fn Draft.group_fault(self, group: Group) -> Text? {
  claim if result is none { has_one_width(group) }

  if @groups.count(other => other.name == group.name) > 1 { return "its name is used twice" }
  if group.options.is_empty() { return "it has no options" }
  if not is_printable_ascii(group.prefix) { return "its prefix isn't printable ASCII" }

  for code, _ in group.options {
    if code.is_empty() { return "a code is empty" }
    if not is_printable_ascii(code) { return "the code {code} isn't printable ASCII" }
    if code.size != group.width() { return "the code {code} isn't as long as the first" }
  }

  none
}

// With only these in a valid code, a position in bytes is also one in characters.
fn is_printable_ascii(text: Str) -> Bool { text.bytes.all(byte => byte is ' '..='~') }

fn Draft.option_fault(self, option: Option) -> Text? {
  claim if result is none { can_be_met(option, @parts) }

  for id in option.requires.keys() + option.includes.keys() + option.rules_out {
    if not @parts.has(id) { return "there's no part {id}" }
  }

  if option.rules_out.first_where(id => option.brings(id)) is some(id) {
    return "it rules out its own part {id}"
  }

  @condition_fault(option.only_with) else @condition_fault(option.not_with)
}

fn Draft.condition_fault(self, condition: Map<Text, List<Text>>) -> Text? {
  for name, codes in condition {
    group = @groups.first_where(each => each.name == name) else return "there's no group {name}"
    if codes.is_empty() { return "it lists no codes of {name}" }
    for code in codes {
      if not group.options.has(code) { return "{name} has no option {code}" }
    }
  }

  none
}

fn steps_fault(steps: [VolumeStep]) -> Text? {
  claim (result is none) == are_rising(steps)

  for at in 1..steps.size {
    if steps[at].from <= steps[at - 1].from {
      return "step {at + 1} doesn't start above the one before"
    }

    if steps[at].percent < steps[at - 1].percent {
      return "step {at + 1} has a lower percentage than the one before"
    }
  }

  none
}
