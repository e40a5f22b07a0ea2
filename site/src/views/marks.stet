// The marks that a checker would put beside a figure. Each has its own shape, so none rests on
// color.
import icons { Icon }
import ../rules/audit { Verdict }
import ../rules/figure { Role }
import ../rules/report { Report }

// A flat fee is `given`. There's nothing to check it against, so it gets no tick.
pub table Standing | label: Str {
  right            | "Correct"
  given            | "Taken as stated"
  mistake          | "Mistake starts here"
  carried          | "Carried forward"
}

pub fn standing_of(report: Report, role: Role) -> Standing {
  entry = report.entry(role)
  standing(entry.verdict, entry.figure.formula.operation is :given(_))
}

table standing(verdict: Verdict, is_given: Bool) -> Standing {
  :right   | true  => :given
  :right   | false => :right
  :mistake | _     => :mistake
  :carried | _     => :carried
}

// `number` is a mistake's number.
pub view Mark(standing: Standing, number: Int? = none) {
  <span class="mark" data-standing={standing.name} aria-hidden="true">
    match standing {
      :right => <Icon name={icons.check}/>
      :given => <Icon name={icons.equal}/>
      :mistake => if number is some(shown) { "{shown}" } else { "!" }
      :carried => <Icon name={icons.corner_down_right}/>
    }
  </span>
}
