// Which options may be ordered together.
import ./catalog { Catalog, can_be_met, has_part }
import ./decoding { Pick }
import ./refusal { Reason, Refusal }

pub spec fn are_compatible(picks: [Pick]) -> Bool {
  every i in 0..picks.size { is_content(picks, i) }
}

// The pick at `i` objects to no other pick, and has each one that it needs.
spec fn is_content(picks: [Pick], i: Int) -> Bool {
  0 <= i < picks.size
    and (every j in 0..picks.size { i == j or tolerates(picks[i], picks[j]) })
    and every group, codes in picks[i].option.only_with {
      any pick in picks { pick.group == group and codes.has(pick.code) }
    }
}

spec fn tolerates(pick: Pick, other: Pick) -> Bool {
  (every group, codes in pick.option.not_with { group != other.group or not codes.has(other.code) })
    and (every id in pick.option.rules_out {
      not other.option.requires.has(id) and not other.option.includes.has(id)
    })
    and (pick.option.charge_percent is none or pick.group != other.group or pick.code != other.code)
}

// A refusal points at the leftmost option whose own rule is broken.
pub fn check_compatible(picks: [Pick]) fails Refusal {
  claim succeeds == are_compatible(picks)

  for i in 0..picks.size { check_pick(picks, i) }
}

fn check_pick(picks: [Pick], i: Size) fails Refusal {
  require i < picks.size
  claim succeeds == is_content(picks, i)

  pick = picks[i]
  for j, other in picks {
    if i != j and objects_to(pick, other) {
      reason = Reason.incompatible(pick.option.name, other.option.name, other.span)
      fail Refusal { at: pick.span, reason }
    }
  }

  for group, codes in pick.option.only_with {
    if not picks.any(other => other.group == group and codes.has(other.code)) {
      fail Refusal { at: pick.span, reason: :needs_option(pick.option.name, group, codes) }
    }
  }
}

fn objects_to(pick: Pick, other: Pick) -> Bool {
  claim result == not tolerates(pick, other)

  is_excluded = pick.option.not_with.get(other.group) is some(codes) and codes.has(other.code)
  brings_banned_part = pick.option.rules_out.any(id => other.option.brings(id))

  // A percentage charge covers all the hardware, so a second one would pay for the same work again.
  repeats_charge =
    pick.option.charge_percent is not none and pick.group == other.group and pick.code == other.code

  is_excluded or brings_banned_part or repeats_charge
}

// No option rules out a part that it or another brings.
pub proof fn brought_is_allowed(catalog: Catalog, picks: [Pick], id: Str) {
  require are_compatible(picks) and every pick in picks { can_be_met(pick.option, catalog.parts) }
  require any pick in picks { has_part(pick.option, id) }
  claim every pick in picks { not pick.option.rules_out.has(id) }
}
