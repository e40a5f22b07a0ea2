// Follows each mistake forward, to find how much of every later difference it accounts for.
//
// The mistakes are mended one at a time, in order. A figure's share is how far it moves at that
// turn, so its shares add up to its whole difference in spite of rounding.
import ./audit { Audit, Entry }
import ./formula { Step }
import ./money { Euros, TooLarge }

// `shares` has each figure that the mistake moves, by position, beginning with the mistake itself.
pub data Trace { key mistake: Size, shares: Map<Size, Euros> }

// A later figure that takes this one in.
data Use { by: Size, sign: Int }

pub fn trace_mistakes(audit: Audit) -> List<Trace> {
  claim if succeeds { result.map(trace => trace.mistake) == audit.mistakes() }

  uses = uses_of(audit.entries)
  var totals = audit.entries.map(entry => total_used(audit, entry))
  var traces = List<Trace>()
  for mistake in audit.mistakes() { traces.push(mend(mistake, audit.entries, uses, edit totals)) }
  traces
}

fn uses_of(entries: [Entry]) -> List<List<Use>> {
  misprints = misprints_in(entries)
  var uses = List.filled(entries.size, List<Use>())
  for at, entry in entries {
    if stops_mistakes(entry, misprints) { continue }
    for term in entry.figure.formula.terms {
      uses[term.figure].push(Use { by: at, sign: term.sign() })
    }
  }

  uses
}

// Mistakes stop at a figure that's right because it passed over them. If they only cancel out
// there, each goes on, since mending one alone would move the figure.
fn stops_mistakes(entry: Entry, misprints: Set<Size>) -> Bool {
  not entry.is_wrong() and entry.figure.formula.terms.any(term => misprints.has(term.figure))
}

// The wrong figures that some later figure shows the supplier not to have calculated with.
fn misprints_in(entries: [Entry]) -> Set<Size> {
  var misprints = Set<Size>()
  for entry in entries {
    if entry.misprint is some(term) { misprints.add(term.figure) }
    if entry.is_wrong() or entry.own_error() == 0 { continue }
    for term in entry.figure.formula.terms {
      if entries[term.figure].is_wrong() { misprints.add(term.figure) }
    }
  }

  misprints
}

// The total of a figure's inputs that the supplier worked with, in cents.
fn total_used(audit: Audit, entry: Entry) -> i128 {
  as_stated = audit.sum_as_stated(entry.figure.formula.terms)
  term = entry.misprint else return as_stated
  as_stated - term.sign() * audit.entries[term.figure].own_error().units
}

fn mend(mistake: Size, entries: [Entry], uses: [List<Use>], edit totals: List<i128>) -> Trace {
  claim if succeeds { result.mistake == mistake }

  var shares = Map<Size, Euros>()

  // The figures that are still to be moved, and how many cents each one's total loses.
  var pending = Map<Size, i128>()
  pending[mistake] = 0
  while pending.keys().min() is some(at) {
    lost = pending.swap_remove(at) else panic("it's one of the keys")
    entry = entries[at]
    share = if at == mistake {
      entry.own_error()
    } else {
      fall(entry.figure.formula.step, totals[at], lost)
    }

    totals[at] -= lost
    if share == 0 { continue }

    shares[at] = share
    for use in uses[at] {
      is_passed_over = at == mistake and entries[use.by].misprint?.figure == mistake
      if not is_passed_over { pending.get_or_insert(use.by, 0) += use.sign * share.units }
    }
  }

  Trace { mistake, shares }
}

// How far a step's result falls when its total loses some cents.
fn fall(step: Step, total: i128, lost: i128) -> Euros {
  before = step.apply(total) else fail TooLarge {}
  after = step.apply(total - lost) else fail TooLarge {}
  before - after
}
