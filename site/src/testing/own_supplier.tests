// A model supplier works out invoices with its own arithmetic, and slips where it's told to. It
// shares no calculation with the page, which has to find just those slips.
import ../rules/figure { Role }
import ../rules/money { Fine, Percent }

pub table Rate | tenths: Int {
  standard     | 190
  reduced      | 70
  forestry     | 55
  exempt       | 0
}

pub fn Rate.percent(self) -> Percent { Fine.units(@tenths * 100_000) }

pub table Per | units: Int {
  one         | 1
  dozen       | 12
  hundred     | 100
  thousand    | 1000
}

// The digits of a number, and how many of them come after the point.
pub data Numeral<Digits> { digits: Digits, places: Places }
pub type Places = Int where 0 <= it <= 6
pub type QuantityDigits = Int where -500 <= it <= 50_000
pub type PriceDigits = Int where -500 <= it <= 999_999
pub type ShareDigits = Int where 0 <= it <= 100_000_000

// The decimals keep every total within the format's twelve digits.
pub data Offer { quantity: Numeral<QuantityDigits>, price: Numeral<PriceDigits>, per: Per }
  where quantity.places + price.places >= 1

// A percentage. Digits that would make it more than 100 wrap around.
pub data Share { digits: ShareDigits, places: Places }

pub fn Share.wrapped_digits(self) -> Int { @digits % (100 * 10.pow(@places) + 1) }

pub type Reduction = flat(u16) | share(Share)
pub data Item { offer: Offer, rate: Rate, discount: Reduction? }

pub type Method = flat(u16) | share(Share) | offer(Offer)
pub data Extra { is_discount: Bool, method: Method, rate: Rate }

pub type Items = List<Item> where 1 <= it.size <= 6
pub type Extras = List<Extra> where it.size <= 3
pub data Order { items: Items, extras: Extras, prepaid: u16?, habits: Habits }

// Where there are two honest ways to a figure, which one the supplier takes.
pub data Habits {
  // Its net total is the sum of its tax bases.
  adds_up_bases: Bool = false,
  // Its bases and percentages start from the lines themselves, even if all have one rate.
  adds_lines_afresh: Bool = false,
}

pub const ways: List<Habits> = [Habits {}, Habits { adds_up_bases: true, adds_lines_afresh: true }]

// Each figure's amount, in cents.
pub type Ledger = Map<Role, Int>

pub fn Order.rates(self) -> List<Rate> {
  Rate.all.filter(rate => @items.any(it => it.rate == rate) or @extras.any(it => it.rate == rate))
}

// Every figure, after all that it's worked out from.
pub fn Order.roles(self) -> List<Role> {
  var roles = List<Role>()
  for at, item in @items {
    if item.discount is not none { roles += [:line_amount(at), :line_adjustment(at, 0)] }
    roles.push(:line_net(at))
  }

  roles.push(:total(:lines))
  for at in 0..@extras.size { roles.push(:adjustment(at)) }
  for rate in @rates() { roles += [:tax_base(rate.percent()), :tax(rate.percent())] }
  roles += [:total(:net), :total(:tax), :total(:gross)]
  if @prepaid is not none { roles.push(:total(:prepaid)) }
  roles + [:total(:due)]
}

// A flat sum or a prepayment isn't worked out, so it can't be worked out wrongly.
pub fn Order.calculated_roles(self) -> List<Role> {
  @roles().filter(role => match role {
    :line_adjustment(at, _) => @items[at].discount is some(:share(_))
    :adjustment(at) => @extras[at].method is not :flat(_)
    else => role != :total(:prepaid)
  })
}

// One step of the calculation, from the amounts that are `known` so far.
pub fn Order.work_out(self, role: Role, known: Ledger, habits: Habits) -> Int {
  match role {
    :line_amount(at) => @items[at].offer.cents()
    :line_adjustment(at, _) => match @items[at].discount {
      some(:flat(cents)) => Int(cents)
      some(:share(share)) => share.taken_of(known[:line_amount(at)])
      none => panic("the line has no discount")
    }
    :line_net(at) if @items[at].discount is none => @items[at].offer.cents()
    :line_net(at) => known[:line_amount(at)] - known[:line_adjustment(at, 0)]
    :total(:lines) => Rate.all.sum(rate => @add_lines_at(rate, known))
    :adjustment(at) => match @extras[at].method {
      :flat(cents) => Int(cents)
      :share(share) => share.taken_of(@goods_at(@extras[at].rate, known, habits))
      :offer(offer) => offer.cents()
    }
    :tax_base(percent) =>
      @goods_at(rate_of(percent), known, habits) + @extras_at(rate_of(percent), known)
    :tax(percent) => rounded(known[:tax_base(percent)] * rate_of(percent).tenths, 1000)
    :total(:net) if habits.adds_up_bases => @rates().sum(rate => known[:tax_base(rate.percent())])
    :total(:net) => known[:total(:lines)] + Rate.all.sum(rate => @extras_at(rate, known))
    :total(:tax) => @rates().sum(rate => known[:tax(rate.percent())])
    :total(:gross) => known[:total(:net)] + known[:total(:tax)]
    :total(:prepaid) => Int(@prepaid else 0)
    :line_basis(_, _) | :basis(_) | :total(:discounts | :charges | :rounding) =>
      panic("the page's own format has no such figure")
    :total(:due) => known[:total(:gross)] - (@prepaid else 0)
  }
}

fn Order.goods_at(self, rate: Rate, known: Ledger, habits: Habits) -> Int {
  if @items.all(it => it.rate == rate) and not habits.adds_lines_afresh {
    known[:total(:lines)]
  } else {
    @add_lines_at(rate, known)
  }
}

fn Order.add_lines_at(self, rate: Rate, known: Ledger) -> Int {
  var total = 0
  for at, item in @items {
    if item.rate == rate { total += known[:line_net(at)] }
  }

  total
}

fn Order.extras_at(self, rate: Rate, known: Ledger) -> Int {
  var total = 0
  for at, extra in @extras {
    if extra.rate != rate { continue }
    if extra.is_discount {
      total -= known[:adjustment(at)]
    } else {
      total += known[:adjustment(at)]
    }
  }

  total
}

fn rate_of(percent: Percent) -> Rate {
  Rate.all.first_where(rate => rate.percent() == percent) else panic("there's no such rate")
}

fn Offer.cents(self) -> Int {
  scale = 10.pow(@quantity.places + @price.places)
  rounded(@quantity.digits * @price.digits * 100, scale * @per.units)
}

fn Share.taken_of(self, cents: Int) -> Int {
  rounded(i128(cents) * @wrapped_digits(), 100 * 10.pow(@places))
}

fn rounded(numerator: i128, denominator: Int) -> Int {
  size = Int((numerator.abs() + denominator / 2) / denominator)
  if numerator < 0 { -size } else { size }
}

// How many cents to add at which step.
pub data Slip { step: u8, cents: SlipCents }
pub type SlipCents = Int where -999 <= it <= 999

// After a slip the supplier calculates on with the wrong amount, and after a misprint with the one
// that it meant. A tax group can go missing in either of those ways.
pub type Mishap = misprint(Slip) | group_forgotten(Rate) | group_not_printed(Rate)

// With only a few, most figures are honest, and so can be blamed unfairly.
// `shortcut` picks one of the shortcuts that the other faults open up.
pub data Faults { slips: List<Slip>, mishaps: List<Mishap>, shortcut: u8? }
  where slips.size <= 4 and mishaps.size <= 3

// An honest way to a figure, from what's printed: one of its inputs is skipped, and is worked out
// afresh from the figures before that.
pub data Shortcut { role: Role, way: Habits, skipped: Role, skipped_way: Habits }

pub data Bill {
  order: Order,
  // A figure that's left out is here as zero.
  printed: Ledger = Map(),
  slipped: List<Role> = [],
  left_out: List<Role> = [],
}

pub fn bill(
  order: Order,
  slips: [Slip],
  mishaps: [Mishap] = [],
  shortcut: Shortcut? = none,
) -> Bill {
  misprints = mishaps.filter_map(it => if it is :misprint(slip) { some(slip) } else { none })
  steps = order.calculated_roles()
  var made = Bill { order }, meant: Ledger = Map()
  for role in order.roles() {
    slip = cents_at(role, steps, slips)
    if slip != 0 { made.slipped.push(role) }
    meant[role] = slip
      + if shortcut is some(taken) and taken.role == role {
        made.by_shortcut(taken)
      } else {
        order.work_out(role, meant, order.habits)
      }

    made.printed[role] = meant[role] + cents_at(role, steps, misprints)

    if role is :tax_base(percent) | :tax(percent) {
      is_forgotten = mishaps.has(:group_forgotten(rate_of(percent)))
      if is_forgotten { meant[role] = 0 }
      if is_forgotten or mishaps.has(:group_not_printed(rate_of(percent))) {
        made.printed[role] = 0
        made.left_out.push(role)
      }
    }
  }

  made
}

pub fn Faults.on(self, order: Order) -> Bill {
  plain = bill(order, @slips, mishaps: @mishaps)
  pick = @shortcut else return plain
  choices = plain.shortcuts()
  if choices.is_empty() { return plain }
  bill(order, @slips, mishaps: @mishaps, shortcut: choices[pick % choices.size])
}

// The shortcuts on which the skipped figure makes a difference.
pub fn Bill.shortcuts(self) -> List<Shortcut> {
  roles = @order.roles()
  var found = List<Shortcut>()
  for at, skipped in roles {
    for skipped_way in ways.filter(way => @afresh(skipped, way) != @printed[skipped]) {
      for role in roles[at + 1..].filter(later => not @left_out.has(later)) {
        for way in ways {
          shortcut = Shortcut { role, way, skipped, skipped_way }
          if @by_shortcut(shortcut) != @order.work_out(role, @printed, way) { found.push(shortcut) }
        }
      }
    }
  }

  found
}

pub fn Bill.by_shortcut(self, shortcut: Shortcut) -> Int {
  var known = copy @printed
  known[shortcut.skipped] = @afresh(shortcut.skipped, shortcut.skipped_way)
  @order.work_out(shortcut.role, known, shortcut.way)
}

// A group that isn't printed has no base to start from, so its tax starts from the items.
pub fn Bill.afresh(self, role: Role, way: Habits) -> Int {
  if role is :tax(percent) and @left_out.has(role) {
    return rounded(@afresh(:tax_base(percent), way) * rate_of(percent).tenths, 1000)
  }

  @order.work_out(role, @printed, way)
}

pub fn Bill.misprinted(take self, role: Role, cents: Int) -> Bill {
  @printed[role] += cents
  self
}

fn cents_at(role: Role, steps: [Role], slips: [Slip]) -> Int {
  slips.sum(slip => if steps[slip.step % steps.size] == role { slip.cents } else { 0 })
}
