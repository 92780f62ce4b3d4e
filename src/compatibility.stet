// Which options may be ordered together.
import ./catalog { Catalog, can_be_met, has_part }
import ./decoding { Pick }
import ./refusal { Reason, Refusal }

pub spec fn are_compatible(picks: [Pick]) -> Bool {
  every i in 0..picks.size { is_content(picks, i) }
}

// The pick at `i` objects to no other pick, and another meets each of its needs.
spec fn is_content(picks: [Pick], i: Int) -> Bool {
  0 <= i < picks.size
    and (every j in 0..picks.size { i == j or tolerates(picks[i], picks[j]) })
    and every group, codes in picks[i].option.only_with { has_partner(picks, i, group, codes) }
}

spec fn has_partner(picks: [Pick], i: Int, group: Str, codes: [Text]) -> Bool {
  any j, other in picks { i != j and other.group == group and codes.has(other.code) }
}

spec fn tolerates(pick: Pick, other: Pick) -> Bool {
  (every group, codes in pick.option.not_with { group != other.group or not codes.has(other.code) })
    and (every id in pick.option.rules_out {
      not other.option.requires.has(id) and not other.option.includes.has(id)
    })
    and not would_pay_twice(pick, other)
}

spec fn would_pay_twice(pick: Pick, other: Pick) -> Bool {
  pick.group == other.group
    and pick.code == other.code
    and pick.option.charge_percent is some(percent)
    and percent > 0
}

// The refusal points at the leftmost option whose own rule is broken, and names that rule.
pub spec fn is_first_objection(refusal: Refusal, picks: [Pick]) -> Bool {
  any i in 0..picks.size {
    is_objection_of(refusal, picks, i) and every earlier in 0..i { is_content(picks, earlier) }
  }
}

spec fn is_objection_of(refusal: Refusal, picks: [Pick], i: Int) -> Bool {
  pick = picks.get(i) else return false
  refusal.at == pick.span and match refusal.reason {
    :incompatible(name, other_name, other_at) => name == pick.option.name
      and any j, other in picks {
        i != j
          and not tolerates(pick, other)
          and other.option.name == other_name
          and other.span == other_at
      }
    :needs_option(name, group, codes) => name == pick.option.name
      and pick.option.only_with.get(group) == codes
      and not has_partner(picks, i, group, codes)
    else => false
  }
}

pub fn check_compatible(picks: [Pick]) fails Refusal {
  claim succeeds == are_compatible(picks)
  claim if fails refusal { is_first_objection(refusal, picks) }

  for i in 0..picks.size { check_pick(picks, i) }
}

fn check_pick(picks: [Pick], i: Size) fails Refusal {
  require i < picks.size
  claim succeeds == is_content(picks, i)
  claim if fails refusal { is_objection_of(refusal, picks, i) }

  pick = picks[i]
  for j, other in picks {
    if i != j and objects_to(pick, other) {
      reason = Reason.incompatible(pick.option.name, other.option.name, other.span)
      fail Refusal { at: pick.span, reason }
    }
  }

  for group, codes in pick.option.only_with {
    if not is_chosen(picks[..i], group, codes) and not is_chosen(picks[i + 1..], group, codes) {
      fail Refusal { at: pick.span, reason: :needs_option(pick.option.name, group, codes) }
    }
  }
}

fn is_chosen(picks: [Pick], group: Str, codes: [Text]) -> Bool {
  picks.any(pick => pick.group == group and codes.has(pick.code))
}

fn objects_to(pick: Pick, other: Pick) -> Bool {
  claim result == not tolerates(pick, other)

  is_excluded = pick.option.not_with.get(other.group) is some(codes) and codes.has(other.code)
  brings_banned_part = pick.option.rules_out.any(id => other.option.brings(id))

  // A percentage charge covers all the hardware, so a second one would pay for the same work again.
  repeats_charge = (pick.option.charge_percent else 0) > 0
    and pick.group == other.group
    and pick.code == other.code

  is_excluded or brings_banned_part or repeats_charge
}

// No option rules out a part that it or another brings.
pub proof fn brought_is_allowed(catalog: Catalog, picks: [Pick], id: Str) {
  require are_compatible(picks) and every pick in picks { can_be_met(pick.option, catalog.parts) }
  require any pick in picks { has_part(pick.option, id) }
  claim every pick in picks { not pick.option.rules_out.has(id) }
}
