// A model supplier of XRechnung and ZUGFeRD invoices, written from the rules in README.md. Like the
// one in own_supplier.tests, it shares no calculation with the page.
import ../rules/figure { Role }
import ../testing/own_supplier { Ledger, Per, Rate, Slip }

// What the supplier takes a percentage of. An `amount` is a first basis that's the line's amount.
pub type Basis = whole | running | own(Int) | amount

// Without a basis or without tenths of a percent, it's the flat sum.
pub data Extra { is_charge: Bool, tenths: Tenths?, basis: Basis?, flat: u16, rate: Rate }
pub type Tenths = Int where 0 <= it <= 300
pub type Quantity = Int where -20 <= it <= 500

pub data Item { quantity: Quantity, price: u16, per: Per, rate: Rate, extras: List<Extra> }
  where extras.size <= 3

pub data Way { from_sum_of_lines: Bool, from_other_sums: Bool, from_bases: Bool }

pub const ways: List<Way> = List.filled_by(8, at => Way {
  from_sum_of_lines: at % 2 == 0,
  from_other_sums: at % 4 >= 2,
  from_bases: at >= 4,
})

pub data Order {
  items: List<Item>,
  extras: List<Extra>,
  has_one_rate: Bool,
  states_discounts: Bool,
  states_charges: Bool,
  states_tax: Bool,
  prepaid: u16?,
  rounding: i8?,
  way: Way,
} where 1 <= items.size <= 3 and extras.size <= 3

// An order that's drawn at random, made into one that a supplier could write.
pub fn Order.tidied(take self) -> Order {
  for edit item in @items {
    if @has_one_rate { item.rate = :standard }
    for edit extra in item.extras { extra.tidy(false) }
  }

  for edit extra in @extras { extra.tidy(@has_one_rate) }
  self
}

fn Extra.tidy(edit self, has_one_rate: Bool) {
  if has_one_rate { @rate = :standard }
  if @basis is some(:amount) { @basis = :whole }
  if @basis is some(:own(cents)) { @basis = :own(cents % 100_000) }
}

pub fn Order.rates(self) -> List<Rate> {
  Rate.all.filter(rate => @items.any(it => it.rate == rate) or @extras.any(it => it.rate == rate))
}

// Every figure, after all that it's worked out from.
pub fn Order.roles(self) -> List<Role> {
  var roles = List<Role>()
  for at, item in @items {
    if not item.extras.is_empty() { roles.push(:line_amount(at)) }
    for place, extra in item.extras {
      if extra.basis is some(:whole | :running | :own(_)) { roles.push(:line_basis(at, place)) }
      roles.push(:line_adjustment(at, place))
    }

    roles.push(:line_net(at))
  }

  roles.push(:total(:lines))
  for at, extra in @extras {
    if extra.basis is not none { roles.push(:basis(at)) }
    roles.push(:adjustment(at))
  }

  if @states_discounts { roles.push(:total(:discounts)) }
  if @states_charges { roles.push(:total(:charges)) }
  for rate in @rates() { roles += [:tax_base(rate.percent()), :tax(rate.percent())] }
  roles.push(:total(:net))
  if @states_tax { roles.push(:total(:tax)) }
  roles.push(:total(:gross))
  if @prepaid is not none { roles.push(:total(:prepaid)) }
  if @rounding is not none { roles.push(:total(:rounding)) }
  roles + [:total(:due)]
}

// What's taken as stated can't be worked out wrongly.
pub fn Order.calculated_roles(self) -> List<Role> {
  @roles().filter(role => match role {
    :line_basis(at, place) => @items[at].extras[place].basis is not some(:own(_))
    :line_adjustment(at, place) => not @items[at].extras[place].is_flat()
    :basis(at) => @extras[at].basis is not some(:own(_))
    :adjustment(at) => not @extras[at].is_flat()
    else => role is not :total(:prepaid | :rounding)
  })
}

// One step of the calculation, from the amounts that are `known` so far.
pub fn Order.work_out(self, role: Role, known: Ledger, way: Way) -> Int {
  match role {
    :line_amount(at) => @items[at].cents()
    :line_basis(at, place) =>
      @items[at].extras[place].basis_from(known[:line_amount(at)], @on_line(at, place, known))
    :line_adjustment(at, place) => @items[at].extras[place].taken_of(
      known.get(:line_basis(at, place)) else known[:line_amount(at)]
    )
    :line_net(at) => (known.get(:line_amount(at)) else @items[at].cents())
      + @on_line(at, @items[at].extras.size, known)
    :total(:lines) => Rate.all.sum(rate => @lines_at(rate, known))
    :basis(at) => @extras[at].basis_from(
      @goods_at(@extras[at].rate, known, way),
      @extras_at(@extras[at].rate, at, known),
    )
    :adjustment(at) => @extras[at].taken_of(known.get(:basis(at)) else 0)
    :total(:discounts) => @add_extras(false, known)
    :total(:charges) => @add_extras(true, known)
    :tax_base(percent) => {
      rate = Rate.all.first_where(it => it.percent() == percent) else panic("there's no such rate")
      uses_sums = way.from_other_sums and @rates().size == 1
      @goods_at(rate, known, way)
        + if uses_sums { @summed_extras(known) } else { @extras_at(rate, @extras.size, known) }
    }
    :tax(percent) => rounded(known[:tax_base(percent)] * (percent.units / 100_000), 1000)
    :total(:net) if way.from_bases => @rates().sum(rate => known[:tax_base(rate.percent())])
    :total(:net) => known[:total(:lines)] + @summed_extras(known)
    :total(:tax) => @rates().sum(rate => known[:tax(rate.percent())])
    :total(:gross) =>
      known[:total(:net)] + (known.get(:total(:tax)) else @work_out(:total(:tax), known, way))
    :total(:prepaid) => Int(@prepaid else 0)
    :total(:rounding) => Int(@rounding else 0)
    :total(:due) => known[:total(:gross)] - (@prepaid else 0) + (@rounding else 0)
  }
}

pub fn Order.on_line(self, at: Size, end: Size, known: Ledger) -> Int {
  List
    .filled_by(end, place => @items[at].extras[place].sign() * known[:line_adjustment(at, place)])
    .sum()
}

pub fn Order.goods_at(self, rate: Rate, known: Ledger, way: Way) -> Int {
  if way.from_sum_of_lines and @items.all(it => it.rate == rate) {
    known[:total(:lines)]
  } else {
    @lines_at(rate, known)
  }
}

fn Order.lines_at(self, rate: Rate, known: Ledger) -> Int {
  List.filled_by(@items.size, at => Int(@items[at].rate == rate) * known[:line_net(at)]).sum()
}

pub fn Order.extras_at(self, rate: Rate, end: Size, known: Ledger) -> Int {
  List
    .filled_by(
      end,
      at => Int(@extras[at].rate == rate) * @extras[at].sign() * known[:adjustment(at)],
    )
    .sum()
}

fn Order.add_extras(self, is_charge: Bool, known: Ledger) -> Int {
  List
    .filled_by(@extras.size, at => Int(@extras[at].is_charge == is_charge) * known[:adjustment(at)])
    .sum()
}

fn Order.summed_extras(self, known: Ledger) -> Int {
  (known.get(:total(:charges)) else @add_extras(true, known))
    - (known.get(:total(:discounts)) else @add_extras(false, known))
}

pub fn Item.cents(self) -> Int { rounded(@quantity * @price, @per.units) }

fn Extra.sign(self) -> Int {
  if @is_charge { 1 } else { -1 }
}

fn Extra.is_flat(self) -> Bool { @tenths is none or @basis is none }

fn Extra.basis_from(self, whole: Int, earlier: Int) -> Int {
  match @basis {
    some(:own(cents)) => cents
    some(:running) => whole + earlier
    else => whole
  }
}

fn Extra.taken_of(self, basis: Int) -> Int {
  if @basis is not none and @tenths is some(tenths) {
    rounded(basis * tenths, 1000)
  } else {
    Int(@flat)
  }
}

fn rounded(numerator: Int, denominator: Int) -> Int {
  size = (numerator.abs() + denominator / 2) / denominator
  if numerator < 0 { -size } else { size }
}

// After a slip the supplier calculates on with the wrong amount, and after a misprint with the one
// that it meant.
pub data Faults { slips: List<Slip>, misprints: List<Slip> }
  where slips.size <= 3 and misprints.size <= 2

pub data Bill { order: Order, printed: Ledger }

pub fn bill(drawn: Order, faults: Faults = Faults { slips: [], misprints: [] }) -> Bill {
  drawn.tidied().billed(faults)
}

pub fn Order.billed(self, faults: Faults = Faults { slips: [], misprints: [] }) -> Bill {
  steps = @calculated_roles()
  var meant: Ledger = Map(), printed: Ledger = Map()
  for role in @roles() {
    meant[role] = @work_out(role, meant, @way) + cents_at(role, steps, faults.slips)
    printed[role] = meant[role] + cents_at(role, steps, faults.misprints)
  }

  Bill { order: self, printed }
}

fn cents_at(role: Role, steps: [Role], slips: [Slip]) -> Int {
  slips.sum(slip => if steps[slip.step % steps.size] == role { slip.cents } else { 0 })
}
