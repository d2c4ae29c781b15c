// Which stickers to buy for a fee. There's no change, so they have to add up to it exactly.

pub type Yen = Int where 1 <= it <= 100_000

// Some stickers of one kind, which is a position among the prices.
pub data Purchase { kind: Size, count: Size }

pub type Shop {
  pub readonly prices: List<Yen>,
  fewest: List<Size?>,  // by amount, the fewest stickers that add up to it, if any do
}
  claim is_tally(@prices, @fewest)

// Whether each count is one more than the least that's left once any one sticker is taken off.
spec fn is_tally(prices: [Yen], fewest: [Size?]) -> Bool {
  (every amount in 0..fewest.size {
    every price in prices {
      if price <= amount and fewest[amount - price] is some(rest) {
        fewest[amount] is some(count) and count <= rest + 1
      }
    }
  })
    and every amount in 1..fewest.size {
      if fewest[amount] is some(count) {
        any price in prices {
          price <= amount and fewest[amount - price] is some(rest) and count == rest + 1
        }
      }
    }
}

// The shop only sells for fees up to `largest_fee`.
pub fn Shop.new(take prices: List<Yen>, largest_fee: Size) -> Shop {
  claim result.prices == prices

  var fewest: List<Size?> = [0]
  for amount in 1..largest_fee + 1 {
    invariant fewest.size == amount and is_tally(prices, fewest)

    rest = prices.filter_map(price => if price <= amount { fewest[amount - price] } else { none })
    fewest.push(rest.min().map(count => count + 1))
  }

  Shop { prices, fewest }
}

pub fn Shop.can_make(self, fee: Yen) -> Bool { fee < @fewest.size and @fewest[fee] is not none }

// Whether one of the shortest ways to make the amount has a sticker of this price.
fn Shop.is_worth_buying(self, price: Yen, amount: Size) -> Bool {
  price <= amount and @fewest[amount - price] is some(rest) and @fewest[amount] == rest + 1
}

pub spec fn Shop.cost(self, purchase: Purchase) -> Int {
  purchase.count * (@prices.get(purchase.kind) else 0)
}

// Returns the fewest stickers for the fee. Ties go to more of the first kind, then the second.
pub fn Shop.purchases(self, fee: Yen) -> List<Purchase> {
  require @can_make(fee)

  claim every each in result { each.kind < @prices.size and each.count > 0 }
  claim result.strictly_sorted((a, b) => a.kind < b.kind)
  claim result.sum(each => @cost(each)) == fee

  var purchases = List<Purchase>(), left: Size = fee
  for kind, price in @prices {
    invariant purchases.sum(each => @cost(each)) + left == fee
    invariant every each in purchases { each.kind < kind and each.count > 0 }
    invariant left < @fewest.size and @fewest[left] is not none

    spec before = left
    var count: Size = 0
    while @is_worth_buying(price, left) {
      invariant count * price + left == before

      // An earlier kind never becomes worth buying again, or it could have been bought first.
      invariant every done in @prices[..kind] { not @is_worth_buying(done, left) }

      count += 1
      left -= price
    }

    if count > 0 { purchases.push(Purchase { kind, count }) }
  }

  purchases
}
