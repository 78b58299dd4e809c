// The search for the cheapest way to free the lion.
import ./freedom {
  find_hold, frees_lion, is_free, is_tether, more_cuts_free_him_too, no_path_leaves,
}
import ./net { End, Region, Strand, region_count }

pub spec fn printed_dice(strands: [Strand], cut: [Int]) -> Int {
  range_list(0, strands.size).sum(at => if cut.has(at) { strands[at].need.count } else { 0 })
}

pub spec fn price_of(prices: [u16], cut: [Int]) -> Int {
  range_list(0, prices.size).sum(at => if cut.has(at) { Int(prices[at]) } else { 0 })
}

spec fn price_around(strands: [Strand], prices: [u16], region: Region) -> Int {
  require prices.size == strands.size

  range_list(0, strands.size)
    .sum(at => if strands[at].leaves(region) { Int(prices[at]) } else { 0 })
}

pub spec fn spares(cut: [Int], spared: [Int]) -> Bool {
  every at in spared { not cut.has(at) }
}

pub fn can_be_cut_sparing(strands: [Strand], spared: [Int]) -> Bool {
  claim terminates
  claim never panics
  claim result == any cut: List<Int> { frees_lion(strands, cut) and spares(cut, spared) }

  others = List.filled_by(strands.size, at => Int(at)).filter(at => not spared.has(at))
  prove every cut: List<Int> {
    if frees_lion(strands, cut) and spares(cut, spared) { frees_lion(strands, others) }
  } by {
    // Any such cut is among the others.
    more_cuts_free_him_too(strands, cut, others)
  }

  is_free(strands, others)
}

// The positions of some strands that free the lion, and the total of their printed counts.
pub data Cut { strands: List<Int>, dice: Int }

// The same, with the total of whatever prices the search was given.
pub data PricedCut { strands: List<Int>, price: Int }

pub fn dice_on(strands: [Strand], cut: [Int]) -> Int {
  claim result == printed_dice(strands, cut)

  var total = 0
  for at, strand in strands {
    if cut.has(at) { total += strand.need.count }
  }

  total
}

pub fn cheapest_cut(strands: [Strand]) -> Cut {
  claim never panics
  claim frees_lion(strands, result.strands)
  claim every at in result.strands { 0 <= at < strands.size }
  claim result.dice == printed_dice(strands, result.strands)
  claim every other: List<Int> {
    if frees_lion(strands, other) { result.dice <= printed_dice(strands, other) }
  }

  prices = strands.map(strand => u16(strand.need.count))
  cut = cheapest_at_prices(strands, prices, []) else panic("a net had no cut")
  Cut { dice: cut.price, strands: cut.strands }
}

// Any cut leaves the lion in some region, and has to include that region's border. There are only
// a few thousand regions, so this tries them all. It's none if every cut needs a spared strand.
pub fn cheapest_at_prices(strands: [Strand], prices: [u16], spared: [Int]) -> PricedCut? {
  require prices.size == strands.size
  require every at in spared { 0 <= at < strands.size }
  claim if spared.is_empty() { result is not none }
  claim if result is some(cut) {
    frees_lion(strands, cut.strands)
      and spares(cut.strands, spared)
      and cut.price == price_of(prices, cut.strands)
      and every at in cut.strands { 0 <= at < strands.size }
  }

  claim every other: List<Int> {
    if frees_lion(strands, other) and spares(other, spared) {
      result is some(cut) and cut.price <= price_of(prices, other)
    }
  }

  var best: Region? = none
  var lowest = 0
  for region in 0..region_count {
    invariant if best is some(found) {
      border_spares(strands, spared, found) and lowest == price_around(strands, prices, found)
    }

    invariant every tried: Region {
      if tried < region and border_spares(strands, spared, tried) {
        best is not none and lowest <= price_around(strands, prices, tried)
      }
    }

    if not is_clear_of(strands, spared, Region(region)) { continue }
    price = border_price(strands, prices, Region(region))
    if best is none or price < lowest { (best, lowest) = (Region(region), price) }
  }

  prove every other: List<Int> {
    if frees_lion(strands, other) and spares(other, spared) {
      best is not none and lowest <= price_of(prices, other)
    }
  } by {
    includes_a_border(strands, prices, spared, other)
  }

  PricedCut { strands: border(strands, try best), price: lowest }
}

spec fn border_spares(strands: [Strand], spared: [Int], region: Region) -> Bool {
  every at in 0..strands.size {
    if strands[at].leaves(region) { not spared.has(at) }
  }
}

fn is_clear_of(strands: [Strand], spared: [Int], region: Region) -> Bool {
  require every at in spared { 0 <= at < strands.size }
  claim result == border_spares(strands, spared, region)

  spared.all(at => not strands[at].leaves(region))
}

pub fn border(strands: [Strand], region: Region) -> List<Int> {
  claim every at in 0..strands.size { result.has(at) == strands[at].leaves(region) }
  claim every at in result { 0 <= at < strands.size }
  claim frees_lion(strands, result)

  var found = List<Int>()
  for at, strand in strands {
    if strand.leaves(region) { found.push(at) }
  }

  prove every path: [End] { not is_tether(strands, found, path) } by {
    no_path_leaves(strands, found, region, path)
  }

  found
}

fn border_price(strands: [Strand], prices: [u16], region: Region) -> Int {
  require prices.size == strands.size
  claim result == price_around(strands, prices, region)

  var total = 0
  for at, strand in strands {
    if strand.leaves(region) { total += prices[at] }
  }

  total
}

proof fn includes_a_border(strands: [Strand], prices: [u16], spared: [Int], cut: [Int]) {
  require prices.size == strands.size and max(strands.size, cut.size) <= Size.max_items()
  require frees_lion(strands, cut) and spares(cut, spared)
  claim any region: Region {
    border_spares(strands, spared, region)
      and price_around(strands, prices, region) <= price_of(prices, cut)
  }

  if find_hold(strands, cut) is :loose(region) {
    prove border_spares(strands, spared, region)
    prove price_around(strands, prices, region) <= price_of(prices, cut)
  }
}
