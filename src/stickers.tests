// Returns the price and the count of each kind that's bought.
fn bought(prices: List<Yen>, fee: Yen) -> List<(Int, Int)> {
  Shop(prices, fee).purchases(fee).map(each => (Int(prices[each.kind]), Int(each.count)))
}

test bought {
  [200, 300], 400       => [(200, 2)]
  [200, 300], 1300      => [(200, 2), (300, 3)]
  [200, 300], 2300      => [(200, 1), (300, 7)]
  [400, 300, 100], 600  => [(300, 2)]
  [200, 300, 400], 600  => [(200, 1), (400, 1)]
  [300, 200, 400], 600  => [(300, 2)]
  [1], 100_000          => [(1, 100_000)]
  [1, 100_000], 100_000 => [(100_000, 1)]
  [99_999, 2], 100_000  => [(2, 50_000)]
}

expect not Shop([200, 300], 2300).can_make(each(100, 450))
expect not Shop([], 400).can_make(400)
expect Shop([200, 200], 400).purchases(400) == [Purchase { kind: 0, count: 2 }]

// Returns every way to make the amount, each as a count for every kind.
fn all_ways(prices: [Yen], amount: Int) -> List<List<Int>> {
  price = prices.first() else return if amount == 0 { [[]] } else { [] }
  var ways = List<List<Int>>()
  for count in 0..=amount / price {
    for rest in all_ways(prices[1..], amount - count * price) { ways.push([count] + rest) }
  }

  ways
}

// They're small enough for ties to be common.
type SmallPrice = Int where 1 <= it <= 12
type SmallPrices = List<SmallPrice> where it.size <= 5

test "of all the ways to make a fee, it's the shortest, with the most of the earliest kinds" (
  drawn: SmallPrices,
) {
  prices = drawn.map(price => Yen(price))
  shop = Shop(prices, 20)
  for fee in 1..=20 {
    ways = all_ways(prices, fee)
    expect shop.can_make(fee) == not ways.is_empty()
    fewest = ways.map(way => way.sum()).min() else continue

    var best = List<Purchase>()
    for kind, count in ways.filter(way => way.sum() == fewest).sorted().reversed()[0] {
      if count > 0 { best.push(Purchase { kind, count }) }
    }

    expect shop.purchases(fee) == best
  }
}
