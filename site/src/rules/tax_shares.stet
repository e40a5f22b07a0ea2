// Shares a rate's tax out among the nets in its base. Rounding each net's tax alone won't do, since
// those needn't add up to the tax on the combined base.
import ./formula { Operation }
import ./money { Euros, Money, Percent, nearest }

// Cents times a percentage's units, which are millionths, give this many parts to a cent.
const parts_per_cent = 100_000_000

// Every share starts out rounded down, and the cents that are missing go to those that lost most.
pub fn tax_shares(nets: [Money], rate: Percent) -> List<Euros> {
  claim result.size == nets.size
  claim result.sum(share => share.units)
    == nearest(nets.sum(net => net.units) * rate.units, 100_000_000)

  // No net bears a whole cent of another's tax.
  claim every at, net in nets { is_within_a_cent(result[at], net, rate) }

  // Moving a cent from one share to another never brings the two nearer to their exact tax.
  claim every from in 0..nets.size {
    every to in 0..nets.size {
      excess(result[from], nets[from], rate) - excess(result[to], nets[to], rate) <= 100_000_000
    }
  }

  var shares = nets.map(net => rounded_down(net, rate))
  tax = Operation.percent(rate).cents(nets.sum(net => i128(net.units)))
  missing = Int(tax - shares.sum(share => i128(share.units)))
  waiting = waiting_list(nets, rate)
  raised = waiting[..missing]
  for done, at in raised {
    invariant every other, net in nets {
      shares[other].units == rounded_down(net, rate).units + Int(raised[..done].has(other))
    }

    shares[at] += 0.01
  }

  prove every at, net in nets {
    excess(shares[at], net, rate) == Int(raised.has(at)) * 100_000_000 - remainder(net, rate)
  }

  prove every from in raised {
    every to in 0..nets.size {
      raised.has(to) or remainder(nets[to], rate) <= remainder(nets[from], rate)
    }
  }

  shares
}

// How far a share is above the net's exact tax, in hundred-millionths of a cent.
spec fn excess(share: Euros, net: Money, rate: Percent) -> Int {
  share.units * 100_000_000 - net.units * rate.units
}

pub spec fn is_within_a_cent(share: Euros, net: Money, rate: Percent) -> Bool {
  -100_000_000 < excess(share, net, rate) < 100_000_000
}

// The positions of the nets whose tax isn't a whole number of cents, in the order in which they're
// rounded up. Half a cent goes away from zero, so there a positive net comes first.
fn waiting_list(nets: [Money], rate: Percent) -> List<Size> {
  claim result.all_distinct(at => at) and every at in result { at < nets.size }
  claim every at, net in nets { result.has(at) == (remainder(net, rate) > 0) }
  claim every later in 0..result.size {
    every earlier in 0..later {
      remainder(nets[result[earlier]], rate) >= remainder(nets[result[later]], rate)
    }
  }

  var waiting = List<Size>()
  for at, net in nets {
    if remainder(net, rate) > 0 { waiting.push(at) }
  }

  waiting.sort_by(at => -urgency(nets[at], rate))
  waiting
}

fn urgency(net: Money, rate: Percent) -> Int {
  lost = remainder(net, rate)
  2 * lost + Int(2 * lost == parts_per_cent and net > 0)
}

fn rounded_down(net: Money, rate: Percent) -> Euros {
  Euros.units(Int((i128(net.units) * rate.units).floor_div(parts_per_cent)))
}

fn remainder(net: Money, rate: Percent) -> Int {
  Int((i128(net.units) * rate.units).floor_mod(parts_per_cent))
}
