// Compares how codes are read and refused, on generated catalogs, with a model that looks at one
// character at a time. The codes are mistyped on purpose.
import ./amounts { Percent }
import ./catalog { Catalog, Draft, Group, Option, Part }
import ./quoting { Terms, quote }
import ./refusal { Refusal, Span }

// Every group has these two options, so a rule that looked in the wrong group would find them.
type Letter = a | b
type GroupAt = Int where 0 <= it <= 2
type Small = Int where 1 <= it <= 3

table Prefix | text: Str {
  bare       | ""
  dash       | "-"
  long       | "Rb-"
}

// These sit on both sides of the line between a charge and none.
table Charge | percent: Percent {
  nothing    | 0
  least      | 0.0001
  usual      | 5
}

type Rule =
  | plain
  | only_with(GroupAt, Letter)
  | not_with(GroupAt, Letter)
  | charge(Charge)
  | requires_plug
  | includes_plug
  | bans_plug

// `chosen` has the option for each repeat.
data Shape { prefix: Prefix, repeat: Small, width: Small, rules: [Rule; 2], chosen: [Letter; 3] }

table Stray | char: Char {
  a         | 'a'
  b         | 'b'
  dash      | '-'
  capital   | 'A'
  space     | ' '
  accent    | 'é'
  emoji     | '😀'
}

type Place = Int where 0 <= it <= 36
type Typo = swap(Place, Stray) | insert(Place, Stray) | drop(Place) | stop(Place)
type Typos = List<Typo> where it.size <= 2

fn Shape.code(self, letter: Letter) -> Text { letter.name.repeat(@width) }

fn catalog_of(shapes: [Shape]) -> Catalog {
  var groups = List<Group>()
  for at, shape in shapes {
    var options = Map<Text, Option>()
    for letter in Letter.all {
      var option = Option { name: "{at}{letter.name}" }
      match shape.rules[Int(letter)] {
        :plain => {}
        :only_with(group, other) => option.only_with["{group}"] = [shapes[group].code(other)]
        :not_with(group, other) => option.not_with["{group}"] = [shapes[group].code(other)]
        :charge(charge) => option.charge_percent = charge.percent
        :requires_plug => option.requires["plug"] = 1
        :includes_plug => option.includes["plug"] = 1
        :bans_plug => option.rules_out = ["plug"]
      }

      options[shape.code(letter)] = option
    }

    groups.push(Group { name: "{at}", prefix: shape.prefix.text, repeat: shape.repeat, options })
  }

  parts: Map<Text, Part> =
    Map.of_pairs([("plug", Part { name: "plug", kind: :accessory, price: 1 })])
  Catalog.new(Draft { currency: "EUR", copper_base_per_kg: 0, parts, groups })
}

fn typed(shapes: [Shape], typos: [Typo]) -> List<Char> {
  var chars = List<Char>()
  for shape in shapes {
    chars += shape.prefix.text.char_list()
    for letter in shape.chosen[..shape.repeat] { chars += shape.code(letter).char_list() }
  }

  for typo in typos {
    if chars.is_empty() { break }
    match typo {
      :swap(at, stray) => chars[at % chars.size] = stray.char
      :insert(at, stray) => chars.insert(at % (chars.size + 1), stray.char)
      :drop(at) => _ = chars.remove(at % chars.size)
      :stop(at) => chars.truncate(at % chars.size)
    }
  }

  chars
}

fn joined(chars: [Char]) -> Text { chars.map(char => "{char}").join("") }

fn span(start: Int, size: Int) -> Span { Span { start, end: start + size } }

data Chosen { group: GroupAt, letter: Letter, at: Span }

fn Chosen.name(self) -> Text { "{@group}{@letter.name}" }

fn read(shapes: [Shape], chars: [Char]) -> List<Chosen> fails Refusal {
  var chosen = List<Chosen>(), at = 0
  for group, shape in shapes {
    for expected in shape.prefix.text.chars {
      if chars.get(at) != expected {
        fail Refusal { at: span(at, 1), reason: :missing_prefix(shape.prefix.text) }
      }

      at += 1
    }

    for _ in 0..shape.repeat {
      found = chars[at..].first_items(shape.width)
      if found.is_empty() {
        fail Refusal { at: span(at, 1), reason: :missing_option("{group}") }
      }

      letter = Letter.all.first_where(letter => shape.code(letter) == joined(found))
        else fail Refusal {
          at: span(at, found.size),
          reason: :unknown_option("{group}", joined(found)),
        }

      chosen.push(Chosen { group, letter, at: span(at, shape.width) })
      at += shape.width
    }
  }

  if at < chars.size {
    fail Refusal { at: span(at, chars.size - at), reason: :left_over }
  }

  chosen
}

fn Chosen.rule(self, shapes: [Shape]) -> Rule { shapes[@group].rules[Int(@letter)] }

fn check_rules(shapes: [Shape], chosen: [Chosen]) fails Refusal {
  for one in chosen {
    others = chosen.filter(other => other != one)
    for other in others {
      clashes = match one.rule(shapes) {
        :not_with(group, letter) => other.group == group and other.letter == letter
        :charge(charge) => charge != :nothing and other.name() == one.name()
        :bans_plug => other.rule(shapes) is :requires_plug | :includes_plug
        else => false
      }

      if clashes {
        fail Refusal { at: one.at, reason: :incompatible(one.name(), other.name(), other.at) }
      }
    }

    :only_with(group, letter) = one.rule(shapes) else continue
    if not others.any(other => other.group == group and other.letter == letter) {
      codes: List<Text> = [shapes[group].code(letter)]
      fail Refusal { at: one.at, reason: :needs_option(one.name(), "{group}", codes) }
    }
  }
}

type Outcome = accepted(List<(Text, Span)>) | refused(Refusal)

fn modeled(shapes: [Shape], chars: [Char]) -> Outcome {
  chosen = read(shapes, chars) catch refusal { return :refused(refusal) }
  check_rules(shapes, chosen) catch refusal { return :refused(refusal) }
  :accepted(chosen.map(one => (one.name(), one.at)))
}

fn quoted(shapes: [Shape], chars: [Char]) -> Outcome {
  terms = Terms { copper_per_kg: 0 }
  priced = quote(catalog_of(shapes), joined(chars), terms) catch Refusal(refusal) {
    return :refused(refusal)
  }

  :accepted(priced.configuration.picks.map(pick => (pick.option.name, pick.span)))
}

test "a code's options are accepted or refused as in the model" (shapes: [Shape; 3]) {
  chars = typed(shapes, [])
  expect quoted(shapes, chars) == modeled(shapes, chars)
}

test "a mistyped code is refused where the model refuses it" (shapes: [Shape; 3], typos: Typos) {
  chars = typed(shapes, typos)
  expect quoted(shapes, chars) == modeled(shapes, chars)
}
