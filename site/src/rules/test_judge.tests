// Judges a bill by the rules in README.md, slowly and with the model supplier's arithmetic. Like
// the page, it sees only what's printed.
import ./audit { Verdict }
import ./figure { Role }
import ./test_supplier { Bill, Habits, bill }

pub fn judge(sent: Bill) -> Map<Role, Verdict> {
  careful = bill(sent.order, [])
  var verdicts = Map<Role, Verdict>(), mistakes = List<Role>()
  for role, cents in sent.printed {
    verdicts[role] = if cents == careful.printed[role] {
      :right
    } else if follows(sent, role) or mistakes.any(mistake => passes_over(sent, role, mistake)) {
      :carried
    } else {
      mistakes.push(role)
      :mistake
    }
  }

  verdicts
}

fn follows(sent: Bill, role: Role) -> Bool {
  [Habits {}, Habits { adds_up_bases: true }].any(
    habits => sent.order.work_out(role, sent.printed, habits: habits) == sent.printed[role]
  )
}

fn passes_over(sent: Bill, role: Role, mistake: Role) -> Bool {
  meant = sent.order.work_out(mistake, sent.printed)
  follows(sent.misprinted(mistake, meant - sent.printed[mistake]), role)
}
