// Which stickers to buy for a fee. There's no change, so they have to add up to it exactly.

pub type Yen = Int where 1 <= it <= 100_000

// Some stickers of one kind, which is a position among the prices.
pub data Purchase { kind: Size, count: Size }

pub type Shop {
  pub readonly prices: List<Yen>,
  fewest: List<Size?>,  // by amount, the fewest stickers that add up to it, if any do
}

// The shop only sells for fees up to `largest_fee`.
pub fn Shop.new(take prices: List<Yen>, largest_fee: Size) -> Shop {
  var fewest: List<Size?> = [0]
  for amount in 1..largest_fee + 1 {
    rest = prices.filter_map(price => if price <= amount { fewest[amount - price] } else { none })
    fewest.push(rest.min().map(count => count + 1))
  }

  Shop { prices, fewest }
}

pub fn Shop.can_make(self, fee: Yen) -> Bool { fee < @fewest.size and @fewest[fee] is not none }

// Whether one of the shortest ways to make the amount has a sticker of this price.
fn Shop.is_worth_buying(self, price: Yen, amount: Size) -> Bool {
  price <= amount and @fewest[amount - price] is some(rest) and @fewest[amount] == rest + 1
}

// Returns the fewest stickers for the fee. Ties go to more of the first kind, then the second.
pub fn Shop.purchases(self, fee: Yen) -> List<Purchase> {
  require @can_make(fee)

  var purchases = List<Purchase>(), left: Size = fee
  for kind, price in @prices {
    var count: Size = 0
    while @is_worth_buying(price, left) {
      count += 1
      left -= price
    }

    if count > 0 { purchases.push(Purchase { kind, count }) }
  }

  purchases
}
