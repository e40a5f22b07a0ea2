// A figure is an amount that the invoice states, with the formula that it should follow.
import ./formula { Formula, Term }
import ./money { Money, Percent }

pub type Total = lines | net | tax | gross | prepaid | due

// What a figure is. Lines and adjustments are known by their positions, and tax groups by their
// rates.
pub type Role =
  | line_amount(Size)
  | line_discount(Size)
  | line_net(Size)
  | adjustment(Size)
  | tax_base(Percent)
  | tax(Percent)
  | total(Total)

// Where an element stands in the XML. `start` and `end` are byte offsets, and lines count from 1.
pub data Source { path: Text, line: Int, start: Size, end: Size }

pub data Figure {
  role: Role,
  stated: Money,
  formula: Formula,
  // The terms of a second honest way to this figure. The two agree unless an earlier figure is
  // wrong, and the supplier mustn't be blamed for taking either.
  other_terms: List<Term>? = none,
  // This is none for a tax group that the invoice leaves out, which counts as stating zero.
  source: Source? = none,
  // The rate whose base this figure belongs to, if it's a line's net amount or an adjustment.
  taxed_at: Percent? = none,
  // A discount on the whole invoice is stated as a positive amount, and taken off that base.
  is_deducted: Bool = false,
}

// The same figure with its two ways exchanged. One that has a single way stays as it is.
pub fn Figure.by_other_way(self) -> Figure {
  terms = @other_terms else return self
  Figure { ..self, formula: Formula { step: @formula.step, terms }, other_terms: @formula.terms }
}
