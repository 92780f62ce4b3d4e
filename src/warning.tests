// Tests the warning that a controller is beyond the limit for the cheapest racks and supplies.
import random
import server/scenarios { CommandResult, run_command, write_file }
import ./amounts { Fine, Money }
import ./catalog { Part }
import ./command { failure, run_code, run_order, with_tool, write_catalog }
import ./controller { Controller }
import ./sample {
  including, module_of, never_added, rack, requiring, sample_json_with_weak_supply, supply,
}
import ./ways { best_way }

// What follows the label in the first row that begins with it.
fn figure(ran: CommandResult, label: Str) -> Text {
  expect ran.exit_code == 0
  row = ran.stdout.lines().first_where(line => line.starts_with(label)) else panic("it's printed")
  row[label.size..].trim()
}

// The net price, and all that's on standard error.
fn outcome(ran: CommandResult) -> (Text, Text) { (figure(ran, "Net price"), ran.stderr) }

fn warning(why: Str, line: Int? = none) -> Text {
  place = if line is some(number) { "line {number}: " } else { "" }
  missed = "a cheaper way to add racks and supplies, or a way to fit, may have been missed"
  "ordercode: warning: {place}{missed}, since {why}\n"
}

fn too_weak(name: Str) -> Text { "eight of \"{name}\" wouldn't cover the lack of power" }

const many_modules = "more than 32 modules and ordered supplies take slots"
const many_supplies = "more than four supply models may be added"
const many_racks = "more than six rack models may be added"

fn wide_module(name: Str) -> Text { "a module is wider than four slots: \"{name}\"" }

fn wide_supply(name: Str) -> Text { "a supply is wider than four slots: \"{name}\"" }

test "a weak supply in the catalog brings a warning, if eight wouldn't do" with scenarios {
  with_tool(() => {
    expect outcome(run_command("weak RC5-C2A-MMMM-00 --copper 9.20"))
      == ("4936.68", warning(too_weak("7.5 W supply")))
    expect outcome(run_command("weak RC5-C2A-MMRR-00 --copper 9.20")) == ("3809.18", "")
    expect outcome(run_command("catalog RC5-C2A-MMMM-00 --copper 9.20")) == ("4907.06", "")
  })
}

test "a refusal for lack of room is followed by its warning" with scenarios {
  parts = [never_added(rack(4, 100)), module_of(1, 100), supply(75, 2, 235), supply(30, 1, 130)]
  options = [including([("R4", 1)]), requiring([("M1", 1)])]
  refusal = """
    ordercode: position 2: there's no room for "S12", and no rack that may be added would hold it
      AB
       ^
    """
  with_tool(() => {
    expect run_code(parts[..] + [supply(12, 1, 70)], options)
      == CommandResult { exit_code: 1, stderr: "{refusal}\n{warning(too_weak("S12"))}" }
    expect outcome(run_code(parts, options)) == ("375.00", "")
  })
}

test "a seventh rack model brings a warning" with scenarios {
  parts = [module_of(3), module_of(2), rack(4, 100), rack(3, 80)]
  dear = [10, 11, 12, 13, 14].map(slots => rack(slots, 900))
  options = [including([("R4", 1), ("R3", 1)]), requiring([("M3", 1)]), requiring([("M2", 2)])]
  with_tool(() => {
    expect outcome(run_code(parts[..] + dear, options)) == ("110.00", warning(many_racks))
    expect outcome(run_code(parts[..] + dear[..4], options)) == ("30.00", "")
  })
}

test "a wide module brings a warning, unless nothing is added" with scenarios {
  modules = [module_of(5), module_of(3)]
  options = [including([("R6", 1), ("R5", 1)]), requiring([("M5", 1)]), requiring([("M3", 2)])]
  with_tool(() => {
    expect outcome(run_code(modules[..] + [rack(6, 120), rack(5, 100)], options))
      == ("130.00", warning(wide_module("M5")))
    expect outcome(run_code(modules[..] + [rack(5, 100), rack(6, 120)], options)) == ("30.00", "")
  })
}

test "a tie goes to the fewest racks, but beyond the limit to the first model" with scenarios {
  (racks, first) = each(
    ([rack(4, 150), rack(8, 300)], " 10 R4 at 150.00"),
    ([rack(8, 300), rack(4, 150)], " 5 R8 at 300.00"),
  )
  parts = racks[..] + [module_of(1)]
  with_tool(() => {
    beyond = run_code(parts, [requiring([("M1", 40)])])
    expect beyond.stdout.contains(first) and outcome(beyond) == ("1900.00", warning(many_modules))

    within = run_code(parts, [requiring([("M1", 32)])])
    expect within.stdout.contains(" 4 R8 at 300.00") and outcome(within) == ("1520.00", "")
  })
}

test "in an order, the warning has its line's number" with scenarios {
  order = "1 RC5-K1D-XXXX-00\n2 RC5-C2A-MMMM-00"
  rows = """
    line,quantity,code,list,discounts,surcharge,net,total
    1,1,RC5-K1D-XXXX-00,850.00,0.00,3.85,853.85,853.85
    2,2,RC5-C2A-MMMM-00,4922.20,0.00,14.48,4936.68,9873.36
    """
  with_tool(() => {
    stderr = warning(too_weak("7.5 W supply"), line: 2)
    ran = run_order(order, "weak")
    expect figure(ran, "Order total") == "10727.21  EUR" and ran.stderr == stderr
    expect run_order(order, "weak --csv") == CommandResult { stdout: "{rows}\n", stderr }
  })
}

test "each line of an order gets its own warning, even if its code is repeated" with scenarios {
  order = "1 RC5-C2A-MMMM-00\n\n1 RC5-C2A-MMRR-00\n3 RC5-C2A-MMMM-1B\n1 RC5-C2A-MMMM-00"
  with_tool(() => {
    ran = run_order(order, each("weak", "weak --csv"))
    expect ran.exit_code == 0
    expect ran.stderr == [1, 4, 5].map(line => warning(too_weak("7.5 W supply"), line)).join("")
  })
}

// No rack holds a motion module here, and every controller lacks more than eight weak supplies.
test "in a faulty order, only the lines that lack room get a warning" with scenarios {
  catalog = sample_json_with_weak_supply()
    .replace(`"watts": 7.5`, `"watts": 0.5`)
    .replace(`2, "watts": 12`, `10, "watts": 12`)
  order = "1 RC5-C2A-MXXX-00\n1 RC5-C1A-XXXX-00\n1 RC5-C2A-MXXX-00\n1 RC5-C1A-XXXX-0Z\nx"
  with_tool(() => {
    write_file("cramped", catalog)
    expect run_order("1 RC5-C1A-XXXX-00", "cramped").stderr.starts_with("ordercode: warning:")

    ran = run_order(order, each("cramped", "cramped --csv"))
    expect ran.exit_code == 1 and ran.stdout == "" and ran.stderr.count("warning:") == 2
    expect ran.stderr.ends_with(
      "and a code\n"
        + [1, 3].map(line => { warning(wide_module("Two-axis motion"), line) }).join("")
    )
  })
}

test "a lack of power or a quote that's too large gets no warning" with scenarios {
  parts = [rack(5, 100), module_of(5, 1)]
  dearest = supply(1, 0, Money.units(Int.max_value()))
  with_tool(() => {
    unpowered = run_code(parts, [requiring([("M5", 1)])])
    expect unpowered.exit_code == 1 and unpowered.stderr.ends_with("may be added\n  A\n  ^\n")
    expect run_code(parts[..] + [dearest], [requiring([("M5", 1)])])
      == failure(1, "the quote's numbers are too large")
  })
}

test "an order whose totals are too large gets no warning" with scenarios {
  parts = [rack(5, 100), Part { ..module_of(5), price: 90000000000000000.00 }]
  with_tool(() => {
    write_catalog("dear", parts, [requiring([("M5", 1)])])
    one = run_order("1 A", "dear")
    expect figure(one, "Order total") == "90000000000000100.00  EUR"
    expect one.stderr == warning(wide_module("M5"), line: 1)
    expect run_order("2 A", "dear") == failure(1, "the order's totals are too large")
  })
}

test "a warning is one line, whatever a part is called" with scenarios {
  parts = [rack(5, 100), Part { ..module_of(5), name: "Two\nlines" }]
  with_tool(() => {
    expect run_code(parts, [requiring([("Two\nlines", 1)])]).stderr
      == warning(wide_module("Two\u{fffd}lines"))
  })
}

type Edge = modules | module_width | rack_models | supply_models | supply_width | supply_watts

// It's close to that edge of the limit, on either side, and otherwise small enough for the model.
fn drawn_controller(edge: Edge, seed: u64) -> Controller {
  var rng = random.new(seed), parts = List<Part>(), ordered = List<Part>()
  racks = if edge == :rack_models { 6 + rng.below(3) } else { 1 + rng.below(3) }
  for slots in rng.sample([3, 4, 5, 6, 7, 8, 9, 10], racks) {
    price = Money.units(slots + rng.below(3))
    parts.push(Part { ..rack(slots, price), added_as_needed: rng.chance(0.8) })
    if rng.chance(0.25) { ordered.push(parts[parts.size - 1]) }
  }

  supplies = if edge == :supply_models { 4 + rng.below(2) } else { 1 + rng.below(2) }
  for watts in rng.sample([4, 5, 6, 7, 11], supplies) {
    slots = if edge == :supply_width { 3 + rng.below(3) } else { rng.below(3) }
    part = supply(Fine.units(watts * 10_000), slots, Money.units(watts + rng.below(3)))
    parts.push(Part { ..part, added_as_needed: rng.chance(0.9) })
    if rng.chance(0.1) { ordered.push(parts[parts.size - 1]) }
  }

  if edge == :supply_watts { parts.push(supply(0.75, rng.below(2), 1)) }

  widths = if edge == :module_width { [2, 3, 4, 5] } else { [1, 2, 3, 4] }
  modules = widths.map(slots => module_of(slots, Fine.units(rng.below(4) * 10_000)))
  parts += modules
  for _ in 0..=rng.below(4) { ordered.push(modules[rng.below(4)]) }
  if edge == :modules {
    filler = Part { ..module_of(1), name: "Filler" }
    parts += [filler, never_added(rack(30, 1))]
    ordered.grow_by(30, filler)
    ordered.push(parts[parts.size - 1])
  }

  rng.shuffle(edit parts)
  Controller { parts, ordered }
}

// Each part of the limit that it passes, by README.md's words.
fn Controller.passed(self) -> List<Text> {
  housed = @ordered.filter(part => part.kind != :rack and part.slots > 0)
  lacking = @ordered.sum(part => part.watts_drawn() - part.watts_given())
  supplies = @offered().filter(part => part.kind == :supply and lacking > 0)
  var passed = List<Text>()
  if housed.size > 32 { passed.push(many_modules) }
  if @offered().count(part => part.kind == :rack) > 6 { passed.push(many_racks) }
  if supplies.size > 4 { passed.push(many_supplies) }
  for part in (housed + supplies).filter(part => part.slots > 4) {
    passed.push(if part.kind == :module { wide_module(part.name) } else { wide_supply(part.name) })
  }

  passed + supplies.filter(part => part.watts * 8 < lacking).map(part => too_weak(part.name))
}

test "with no warning, no cheaper way would do, and a refused controller wouldn't fit" (
  edge: Edge,
  seed: u64,
) with scenarios {
  controller = drawn_controller(edge, seed)
  with_tool(() => {
    ran = run_code(controller.parts, controller.options())
    if ran.stderr.contains("ordercode: warning:") { return }
    if best_way(controller.ordered, controller.offered()) is some(way) {
      expect figure(ran, "Net price") == (controller.ordered + way).sum(part => part.price).text()
    } else {
      expect ran.exit_code == 1
    }
  })
}

test "a warning comes just with added parts or a lack of room, and names a limit that's passed" (
  edge: Edge,
  seed: u64,
) with scenarios {
  controller = drawn_controller(edge, seed)
  with_tool(() => {
    ran = run_code(controller.parts, controller.options())
    is_at_stake = if ran.exit_code == 0 {
      figure(ran, "Net price") != controller.ordered.sum(part => part.price).text()
    } else {
      ran.stderr.contains("there's no room")
    }

    is_due = is_at_stake and not controller.passed().is_empty()
    expect ran.stderr.count("ordercode: warning:") == if is_due { 1 } else { 0 }
    expect not is_due or controller.passed().any(why => ran.stderr.ends_with(warning(why)))
  })
}
