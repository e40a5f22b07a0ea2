// Shares a rate's tax out among the nets in its base. Rounding each net's tax alone won't do, since
// those needn't add up to the tax on the combined base.
import ./formula { Step }
import ./money { Euros, Money, Percent }

// Cents times a percentage's units, which are millionths, give this many parts to a cent.
const parts_per_cent = 100_000_000

// Every share starts out rounded down, and the cents that are missing go to those that lost most.
pub fn tax_shares(nets: [Money], rate: Percent) -> List<Euros> {
  var shares = nets.map(net => rounded_down(net, rate))
  tax = Step.percent(rate).cents(nets.sum(net => i128(net.units)))
  missing = Int(tax - shares.sum(share => i128(share.units)))
  for at in waiting_list(nets, rate)[..missing] { shares[at] += 0.01 }
  shares
}

// The positions of the nets whose tax isn't a whole number of cents, in the order in which they're
// rounded up. Half a cent goes away from zero, so there a positive net comes first.
fn waiting_list(nets: [Money], rate: Percent) -> List<Size> {
  var waiting = List<Size>()
  for at, net in nets {
    if remainder(net, rate) > 0 { waiting.push(at) }
  }

  waiting.sort_by(at => -urgency(nets[at], rate))
  waiting
}

fn urgency(net: Money, rate: Percent) -> Int {
  lost = remainder(net, rate)
  2 * lost + Int(2 * lost == parts_per_cent and net > 0)
}

fn rounded_down(net: Money, rate: Percent) -> Euros {
  Euros.units(Int((i128(net.units) * rate.units).floor_div(parts_per_cent)))
}

fn remainder(net: Money, rate: Percent) -> Int {
  Int((i128(net.units) * rate.units).floor_mod(parts_per_cent))
}
