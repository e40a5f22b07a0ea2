// Judges a bill by the rules in README.md, slowly and with the model supplier's arithmetic. Like
// the page, it sees only what's printed.
import ./audit { Verdict }
import ./figure { Role }
import ./test_supplier { Bill, Habits, bill }

const ways: List<Habits> = [Habits {}, Habits { adds_up_bases: true, adds_lines_afresh: true }]

pub fn judge(sent: Bill) -> Map<Role, Verdict> {
  careful = bill(sent.order, [])
  var verdicts = Map<Role, Verdict>(), mistakes = List<Role>()
  for role, cents in sent.printed {
    verdicts[role] = if cents == careful.printed[role] {
      :right
    } else if follows(sent, role) or mistakes.any(mistake => passes_over(sent, role, mistake)) {
      :carried
    } else {
      mistakes.push(role)
      :mistake
    }
  }

  verdicts
}

pub fn follows(sent: Bill, role: Role) -> Bool {
  ways.any(way => sent.order.work_out(role, sent.printed, way) == sent.printed[role])
}

// What a mistake should have said is the amount that leaves the fewest figures unexplained.
fn passes_over(sent: Bill, role: Role, mistake: Role) -> Bool {
  amended = ways.map(way => {
    meant = sent.order.work_out(mistake, sent.printed, way)
    sent.misprinted(mistake, meant - sent.printed[mistake])
  })

  best = amended.min_by(
    it => it.printed.count((other, _) => not follows(sent, other) and not follows(it, other))
  ) else panic("there are two ways")
  follows(best, role)
}
