// A figure is an amount that the invoice states, with the formula that it should follow.
import ./formula { Formula, Operand }
import ./money { Money, Percent }

pub type Total = lines | discounts | charges | net | tax | gross | prepaid | rounding | due

// What a figure is. Lines and adjustments are known by their positions, and tax groups by their
// rates. A line's adjustment has the line's position, and then its own place on that line.
pub type Role =
  | line_amount(Size)
  | line_basis(Size, Size)
  | line_adjustment(Size, Size)
  | line_net(Size)
  | basis(Size)
  | adjustment(Size)
  | tax_base(Percent)
  | tax(Percent)
  | total(Total)

// The position of the line that the figure belongs to, if it belongs to one.
pub fn Role.line(self) -> Size? {
  match self {
    :line_amount(at) | :line_basis(at, _) | :line_adjustment(at, _) | :line_net(at) => at
    :basis(_) | :adjustment(_) | :tax_base(_) | :tax(_) | :total(_) => none
  }
}

// Where an element stands in the XML. `start` and `end` are byte offsets, and lines count from 1.
pub data Source { path: Text, line: Int, start: Size, end: Size }

// Whether the file states a figure.
pub type Presence =
  | stated(Source)
  // The invoice leaves out the figure's tax group, which counts as stating zero.
  | missing
  // It's a line's amount, for which UBL and CII have no element.
  | worked_out

pub data Figure {
  role: Role,
  stated: Money,
  formula: Formula,
  // The operands of each other honest way to this figure. They all agree unless an earlier figure
  // is wrong, and the supplier mustn't be blamed for taking any.
  other_ways: List<List<Operand>> = [],
  presence: Presence,
  // The rate whose base this figure belongs to, if it's a line's net amount or an adjustment.
  taxed_at: Percent? = none,
  // A discount on the whole invoice, or the sum of those, is stated as a positive amount, and is
  // taken off that base and the net total.
  is_deducted: Bool = false,
}

pub fn Figure.source(self) -> Source? {
  if @presence is :stated(source) { source } else { none }
}

// The figure's formula by each of its ways, beginning with the one that it takes.
pub fn Figure.formulas(self) -> List<Formula> {
  claim result == formulas_of(self)

  [@formula] + @other_ways.map(operands => Formula { operation: @formula.operation, operands })
}

pub spec fn formulas_of(figure: Figure) -> [Formula] {
  [figure.formula]
    + figure.other_ways.map(operands => Formula { operation: figure.formula.operation, operands })
}

// The same figure, with its first way and one of the others exchanged.
pub fn Figure.by_other_way(self, way: Size) -> Figure {
  require way < @other_ways.size
  claim is_same_figure(result, self) and result.formula.operands == @other_ways[way]

  var turned = self
  turned.formula.operands = @other_ways[way]
  turned.other_ways[way] = @formula.operands
  turned
}

// The two differ at most in the order of their ways.
pub spec fn is_same_figure(a: Figure, b: Figure) -> Bool {
  a == Figure { ..b, formula: a.formula, other_ways: a.other_ways }
    and a.formula.operation == b.formula.operation
    and (every formula in formulas_of(a) { formulas_of(b).has(formula) })
    and (every formula in formulas_of(b) { formulas_of(a).has(formula) })
}
