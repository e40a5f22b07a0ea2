// Follows each mistake forward, to find how much of every later difference it accounts for.
//
// The mistakes are mended one at a time, in order. A figure's share is how far it moves at that
// turn, so its shares add up to its whole difference in spite of rounding.
import ./audit { Audit, Entry }
import ./formula { Operation }
import ./money { Euros }
import ./shortcut { total_used }

// `shares` has each figure that the mistake moves, by position, beginning with the mistake itself.
pub data Trace { key mistake: Size, shares: Map<Size, Euros> }

// A later figure that takes this one in, either as an input or in place of one that it skips.
data Use { by: Size, sign: Int, is_in_stand_in: Bool = false }

// In cents, what a figure's inputs come to, and what the operands of its shortcut's stand-in do.
data OperandSums { inputs: i128 = 0, stand_in: i128 = 0 }

pub fn trace_mistakes(audit: Audit) -> List<Trace> {
  claim result.map(trace => trace.mistake) == audit.mistakes()

  uses = uses_of(audit.entries)
  var sums = audit.entries.map(entry => OperandSums {
    inputs: total_used(audit, entry),
    stand_in: if entry.shortcut is some(it) {
      audit.sum_as_stated(it.stand_in.operands)
    } else {
      0
    },
  })

  var traces = List<Trace>()
  for mistake in audit.mistakes() { traces.push(mend(mistake, audit.entries, uses, edit sums)) }
  traces
}

fn uses_of(entries: [Entry]) -> List<List<Use>> {
  misprints = misprints_in(entries)
  var uses = List.filled(entries.size, List<Use>())
  for at, entry in entries {
    if stops_mistakes(entry, misprints) { continue }
    for operand in entry.figure.formula.operands {
      if operand == entry.shortcut?.skipped { continue }
      uses[operand.figure].push(Use { by: at, sign: operand.sign() })
    }

    shortcut = entry.shortcut else continue
    for operand in shortcut.stand_in.operands {
      uses[operand.figure].push(Use { by: at, sign: operand.sign(), is_in_stand_in: true })
    }
  }

  uses
}

// Mistakes stop at a figure that's right because it passed over them. If they only cancel out
// there, each goes on, since mending one alone would move the figure.
fn stops_mistakes(entry: Entry, misprints: Set<Size>) -> Bool {
  not entry.is_wrong()
    and entry.figure.formula.operands.any(operand => misprints.has(operand.figure))
}

// The wrong figures that some later figure shows the supplier not to have calculated with.
fn misprints_in(entries: [Entry]) -> Set<Size> {
  var misprints = Set<Size>()
  for entry in entries {
    if entry.shortcut?.skipped is some(operand) and entries[operand.figure].verdict == :mistake {
      misprints.add(operand.figure)
    }

    if entry.is_wrong() or entry.own_error() == 0 { continue }
    for operand in entry.figure.formula.operands {
      if entries[operand.figure].is_wrong() { misprints.add(operand.figure) }
    }
  }

  misprints
}

fn mend(mistake: Size, entries: [Entry], uses: [List<Use>], edit sums: List<OperandSums>) -> Trace {
  claim result.mistake == mistake

  var shares = Map<Size, Euros>()

  // The figures that are still to be moved, and how many cents each one's sums lose.
  var pending = Map<Size, OperandSums>()
  pending[mistake] = OperandSums {}
  while pending.keys().min() is some(at) {
    lost = pending.swap_remove(at) else panic("it's one of the keys")
    entry = entries[at]
    share = if at == mistake { entry.own_error() } else { move(entry, edit sums[at], lost) }
    if share == 0 { continue }

    shares[at] = share
    for use in uses[at] {
      edit loss = pending.get_or_insert(use.by, OperandSums {})
      if use.is_in_stand_in {
        loss.stand_in += use.sign * share.units
      } else {
        loss.inputs += use.sign * share.units
      }
    }
  }

  Trace { mistake, shares }
}

// Takes what's lost off a figure's sums, and returns how far the figure falls.
fn move(entry: Entry, edit sums: OperandSums, lost: OperandSums) -> Euros {
  var inputs_lose = lost.inputs
  if entry.shortcut is some(it) {
    inputs_lose += it.skipped.sign()
      * fall(it.stand_in.operation, edit sums.stand_in, lost.stand_in)
  }

  Euros.units(Int(fall(entry.figure.formula.operation, edit sums.inputs, inputs_lose)))
}

// Takes some cents off an operation's total, and returns how far its result falls.
fn fall(operation: Operation, edit total: i128, lost: i128) -> i128 {
  before = operation.cents(total)
  total -= lost
  before - operation.cents(total)
}
