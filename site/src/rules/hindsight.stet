// A figure that's wrong by both of its ways may be a misprint of either. The figures after it show
// which amount the supplier went on with.
import ./figure { Figure }
import ./money { Money }

// Whether more of the later figures would follow if the one at `at` said `amount` than `rival`.
pub fn fits_better(figures: [Figure], at: Size, amount: Money, rival: Money) -> Bool {
  amount != rival and count_followers(figures, at, amount) > count_followers(figures, at, rival)
}

fn count_followers(figures: [Figure], at: Size, amount: Money) -> Int {
  figures[at + 1..].count(
    later => takes_in(later, at)
      and [later, later.by_other_way()].any(way => would_follow(way, figures, at, amount))
  )
}

fn takes_in(later: Figure, at: Size) -> Bool {
  later.formula.terms.any(term => term.figure == at)
    or (later.other_terms is some(terms) and terms.any(term => term.figure == at))
}

fn would_follow(later: Figure, figures: [Figure], at: Size, amount: Money) -> Bool {
  total = later.formula.terms.sum(term => {
    input = if term.figure == at { amount } else { figures[term.figure].stated }
    i128(term.sign() * input.units)
  })

  later.formula.step.apply(total) == later.stated
}
