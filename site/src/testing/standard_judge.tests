// Judges the standard supplier's bill by the rules in README.md, from nothing but what's printed.
import ../rules/audit { Verdict }
import ../rules/figure { Role }
import ../testing/standard_supplier { Basis, Bill, Extra, ways }

// The bill as a reader has to take it, who can't know what the supplier meant each basis to be.
pub fn as_seen(sent: Bill) -> Bill {
  var seen = copy sent
  for at, item in sent.order.items {
    if item.extras.is_empty() { continue }

    first = item.extras.find_where(extra => extra.basis is not none)
    amount = sent.printed[:line_net(at)] - sent.order.on_line(at, item.extras.size, sent.printed)
    counts = first is some(place) and sent.printed[:line_basis(at, place)] == amount
    seen.printed[:line_amount(at)] = if counts { amount } else { item.cents() }
    for place in 0..item.extras.size {
      stated = sent.printed.get(:line_basis(at, place)) else continue
      earlier = sent.order.on_line(at, place, sent.printed)
      seen.order.items[at].extras[place].basis =
        basis_of(stated, [seen.printed[:line_amount(at)]], earlier)
      if counts and place == first {
        seen.order.items[at].extras[place].basis = :amount
        _ = seen.printed.swap_remove(:line_basis(at, place))
      }
    }
  }

  for at, extra in sent.order.extras {
    stated = sent.printed.get(:basis(at)) else continue
    goods = ways.map(way => sent.order.goods_at(extra.rate, sent.printed, way))
    seen.order.extras[at].basis =
      basis_of(stated, goods, sent.order.extras_at(extra.rate, at, sent.printed))
  }

  seen
}

fn basis_of(stated: Int, wholes: [Int], earlier: Int) -> Basis {
  if wholes.has(stated) {
    :whole
  } else if wholes.has(stated - earlier) {
    :running
  } else {
    :own(stated)
  }
}

// Each discount or charge whose percentage has a basis that's missing or taken as stated, with
// whether that's missing, and the cents of the sum or the basis that's kept.
pub fn judge_unchecked(seen: Bill) -> List<(Role, Bool, Int)> {
  seen.order.roles().filter_map(role => match role {
    :line_adjustment(at, place) => kept(seen, role, seen.order.items[at].extras[place])
    :adjustment(at) => kept(seen, role, seen.order.extras[at])
    else => none
  })
}

fn kept(seen: Bill, role: Role, extra: Extra) -> (Role, Bool, Int)? {
  if extra.tenths is none { return none }
  match extra.basis {
    none => (role, true, seen.printed[role])
    some(:own(cents)) => (role, false, cents)
    else => none
  }
}

pub fn judge_seen(seen: Bill) -> Map<Role, Verdict> {
  careful = seen.order.billed()
  Map.of(
    seen.order.roles(),
    role => (
      role,
      if seen.printed[role] == careful.printed[role] {
        Verdict.right
      } else if follows(seen, role) or skips_an_input(seen, role) {
        :carried
      } else {
        :mistake
      },
    ),
  )
}

fn follows(seen: Bill, role: Role) -> Bool {
  ways.any(way => seen.order.work_out(role, seen.printed, way) == seen.printed[role])
}

// It would follow if one input said what its own inputs give.
fn skips_an_input(seen: Bill, role: Role) -> Bool {
  for input in seen.order.roles().filter(other => other != role) {
    for afresh in Set.of(ways.map(way => seen.order.work_out(input, seen.printed, way))) {
      if afresh == seen.printed[input] { continue }
      var replaced = copy seen
      replaced.printed[input] = afresh
      if follows(replaced, role) { return true }
    }
  }

  false
}
