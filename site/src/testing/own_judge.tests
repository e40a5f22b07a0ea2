// Judges a bill by the rules in README.md, slowly and with the model supplier's arithmetic. Like
// the page, it sees only what's printed.
import ../rules/audit { Verdict }
import ../rules/figure { Role }
import ../testing/own_supplier { Bill, bill, ways }

pub fn judge(sent: Bill) -> Map<Role, Verdict> {
  careful = bill(sent.order, [])
  var verdicts = Map<Role, Verdict>()
  for role, cents in sent.printed {
    verdicts[role] = if cents == careful.printed[role] {
      :right
    } else if follows(sent, role) or skips_an_input(sent, role) {
      :carried
    } else {
      :mistake
    }
  }

  verdicts
}

pub fn follows(sent: Bill, role: Role) -> Bool {
  ways.any(way => sent.order.work_out(role, sent.printed, way) == sent.printed[role])
}

// It would follow if one input said what its own inputs give.
pub fn skips_an_input(sent: Bill, role: Role) -> Bool {
  sent.order.roles().any(
    input => input != role and ways.any(way => {
      afresh = sent.afresh(input, way)
      afresh != sent.printed[input]
        and follows(sent.misprinted(input, afresh - sent.printed[input]), role)
    })
  )
}
