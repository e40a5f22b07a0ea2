// Tells a figure's own mistake from one that it only carries forward.
//
// Each figure is recomputed twice: from the figures as they're stated, and from those figures as
// they should be. The second says whether it's wrong, and the first says whose fault that is.
import ./figure { Figure, formulas_of, is_same_figure }
import ./formula { Formula, Operand, cents_after }
import ./hindsight { fits_better }
import ./money { Euros, Money, TooLarge }
import ./shortcut { Shortcut, find_shortcut, has_no_shortcut, is_shortcut_to }

pub type Verdict = right | mistake | carried

pub data Entry {
  figure: Figure,
  from_stated: Money,
  correct: Money,
  verdict: Verdict,
  // How the figure follows from earlier ones, if it's carried and its stated inputs don't give it.
  shortcut: Shortcut? = none,
}

pub fn Entry.stated(self) -> Money { @figure.stated }

pub fn Entry.is_wrong(self) -> Bool { @verdict != :right }

// How far the figure is from what it should be.
pub fn Entry.difference(self) -> Euros { @figure.stated - @correct }

// The part of that difference which doesn't come from its inputs.
pub fn Entry.own_error(self) -> Euros { @figure.stated - @from_stated }

pub spec fn stated_total(operands: [Operand], entries: [Entry]) -> Int {
  require every operand in operands { operand.figure < entries.size }

  operands.sum(operand => operand.sign() * entries[operand.figure].figure.stated.units)
}

pub spec fn correct_total(operands: [Operand], entries: [Entry]) -> Int {
  require every operand in operands { operand.figure < entries.size }

  operands.sum(operand => operand.sign() * entries[operand.figure].correct.units)
}

// Both recomputations are the exact result of the formula, rounded once.
pub spec fn is_recomputed(entry: Entry, earlier: [Entry]) -> Bool {
  (operation, operands) = (entry.figure.formula.operation, entry.figure.formula.operands)
  (every operand in operands { operand.figure < earlier.size })
    and entry.from_stated.units == cents_after(operation, stated_total(operands, earlier))
    and entry.correct.units == cents_after(operation, correct_total(operands, earlier))
}

pub type Audit { pub readonly entries: List<Entry> = [] }
  claim every at in 0..@entries.size { is_recomputed(@entries[at], @entries[..at]) }
  // A figure is called right just when it is.
  claim every entry in @entries {
    (entry.verdict == :right) == (entry.figure.stated == entry.correct)
  }
  // A total that correctly adds incorrect figures is never a mistake of its own.
  claim every entry in @entries {
    if entry.figure.stated == entry.from_stated { entry.verdict != :mistake }
  }
  // Nor is one that's worked out correctly by another way, or that by any way follows once one
  // input is replaced by what that input's own stated inputs give.
  claim every at in 0..@entries.size {
    if @entries[at].verdict == :mistake {
      every formula in formulas_of(@entries[at].figure) {
        has_no_excuse(@entries[at].figure.stated, formula, @entries[..at])
      }
    }
  }
  // No wrong figure goes unexplained: one that's carried has a wrong input, or a wrong figure in
  // place of the one that it skips. So the first wrong figure is always reported as a mistake.
  claim every at in 0..@entries.size {
    if @entries[at].verdict == :carried { has_wrong_input(@entries[at], @entries[..at]) }
  }
  // Nor can a second mistake hide behind the first: the inputs of a carried figure give it exactly.
  claim every at in 0..@entries.size {
    if @entries[at].verdict == :carried { follows_from_inputs(@entries[at], @entries[..at]) }
  }

pub spec fn has_no_excuse(stated: Money, formula: Formula, earlier: [Entry]) -> Bool {
  (operation, operands) = (formula.operation, formula.operands)
  if any operand in operands { operand.figure >= earlier.size } { return false }
  stated.units != cents_after(operation, stated_total(operands, earlier))
    and has_no_shortcut(stated, formula, earlier)
}

pub spec fn follows_from_inputs(entry: Entry, earlier: [Entry]) -> Bool {
  shortcut = entry.shortcut else return entry.figure.stated == entry.from_stated
  is_shortcut_to(entry.figure, shortcut, earlier)
}

pub spec fn has_wrong_input(entry: Entry, earlier: [Entry]) -> Bool {
  has_wrong_operand(entry.figure.formula, earlier)
    or (entry.shortcut is some(shortcut) and has_wrong_operand(shortcut.stand_in, earlier))
}

pub spec fn has_wrong_operand(formula: Formula, earlier: [Entry]) -> Bool {
  any operand in formula.operands {
    operand.figure < earlier.size and earlier[operand.figure].verdict != :right
  }
}

pub spec fn are_entries_for(entries: [Entry], figures: [Figure]) -> Bool {
  entries.size == figures.size
    and every at, entry in entries { is_same_figure(entry.figure, figures[at]) }
}

// Each formula may name only the figures before its own.
pub fn Audit.new(figures: [Figure]) -> Audit {
  claim if succeeds { are_entries_for(result.entries, figures) }

  var audit = Audit {}
  for _ in figures { audit.add_next(figures) }
  audit
}

// The entry keeps the way by which it was judged, so that's the one that the page shows.
fn Audit.add_next(edit self, figures: [Figure]) {
  at = @entries.size
  var entry = @entry_for(figures[at])
  for way in 0..figures[at].other_ways.size {
    invariant is_same_figure(entry.figure, figures[at]) and is_judged(entry, @entries)
    invariant if entry.verdict == :mistake {
      every tried in 0..=way {
        has_no_excuse(figures[at].stated, formulas_of(figures[at])[tried], @entries)
      }
    }

    doubt = @doubt(entry)
    if doubt == 0 { break }

    other = @entry_for(figures[at].by_other_way(way))
    if @doubt(other) < doubt
        or (entry.verdict == :mistake
          and fits_better(figures, at, other.from_stated, entry.from_stated)) {
      entry = other
    }
  }

  @entries.push(entry)
}

// The entry's verdict is right for the one way that it takes.
spec fn is_judged(entry: Entry, earlier: [Entry]) -> Bool {
  figure = entry.figure
  is_recomputed(entry, earlier)
    and (entry.verdict == :right) == (figure.stated == entry.correct)
    and match entry.verdict {
      :right => true
      :carried => has_wrong_input(entry, earlier) and follows_from_inputs(entry, earlier)
      :mistake => has_no_excuse(figure.stated, figure.formula, earlier)
    }
}

// Of a figure's ways, the first that leaves the least doubt is shown. To skip a subtotal that isn't
// a mistake is more far-fetched than to take another way, or to pass over a misprint.
fn Audit.doubt(self, entry: Entry) -> Int {
  if entry.verdict == :mistake { return 2 }
  shortcut = entry.shortcut else return 0
  if @entries[shortcut.skipped.figure].verdict == :mistake { 0 } else { 1 }
}

fn Audit.entry_for(self, figure: Figure) -> Entry {
  require every operand in figure.formula.operands { operand.figure < @entries.size }
  claim if succeeds { result.figure == figure and is_judged(result, @entries) }

  (operation, operands) = (figure.formula.operation, figure.formula.operands)
  from_stated = operation.apply(@sum_as_stated(operands)) else fail TooLarge {}
  correct = operation.apply(@sum_as_correct(operands)) else fail TooLarge {}

  is_explained = figure.stated == correct or figure.stated == from_stated
  shortcut = if is_explained { none } else { find_shortcut(self, figure) }
  verdict = judge(figure.stated == correct, figure.stated == from_stated, shortcut is not none)
  Entry { figure, from_stated, correct, verdict, shortcut }
}

table judge(is_correct: Bool, follows_from_stated: Bool, has_shortcut: Bool) -> Verdict {
  true  | _     | _     => :right
  false | true  | _     => :carried
  false | false | true  => :carried
  false | false | false => :mistake
}

// A skipped subtotal is never printed, so it may have more digits than the format allows.
pub fn Audit.cents_from_stated(self, formula: Formula) -> i128 {
  require every operand in formula.operands { operand.figure < @entries.size }
  claim result == cents_after(formula.operation, stated_total(formula.operands, @entries))

  formula.operation.cents(@sum_as_stated(formula.operands))
}

pub fn Audit.sum_as_stated(self, operands: [Operand]) -> i128 {
  require every operand in operands { operand.figure < @entries.size }
  claim result == stated_total(operands, @entries)

  var total: i128 = 0
  for operand in operands {
    total += operand.sign() * @entries[operand.figure].figure.stated.units
  }

  total
}

pub fn Audit.sum_as_correct(self, operands: [Operand]) -> i128 {
  require every operand in operands { operand.figure < @entries.size }
  claim result == correct_total(operands, @entries)

  var total: i128 = 0
  for operand in operands {
    total += operand.sign() * @entries[operand.figure].correct.units
  }

  total
}

// The positions of the figures where a disagreement begins.
pub fn Audit.mistakes(self) -> List<Size> {
  claim every at in 0..@entries.size { result.has(at) == (@entries[at].verdict == :mistake) }
  claim every at in result { at < @entries.size }
  claim every number in 1..result.size { result[number - 1] < result[number] }

  // An invoice with a wrong figure is never passed as clean.
  claim if result.is_empty() {
    every entry in @entries { entry.figure.stated == entry.correct }
  }

  var found = List<Size>()
  for at, entry in @entries {
    if entry.verdict == :mistake { found.push(at) }
  }

  found
}
