// What a run costs, in cycles. The prices are invented, and no machine ever sees them.
import ./machine { Counts }

pub type Price = Int where 0 <= it <= 100_000_000

// At the highest prices, a long run's cost wouldn't fit in an Int.
pub type Cycles = i128

// What's paid for.
pub table Charge | default_price: Price | heading: Str {
  miss           | 30                   | "misses"
  fault          | 2000                 | "faults"
  zero           | 500                  | "zeroing"
  copy           | 1000                 | "copying"
  transfer       | 50_000               | "transfers"
}

// A charge that isn't listed has its default price.
pub data Prices { chosen: List<(Charge, Price)> = [] }

pub fn Prices.price_of(self, charge: Charge) -> Price {
  for (listed, price) in @chosen {
    if listed == charge { return price }
  }

  charge.default_price
}

pub fn Prices.cost_of(self, charge: Charge, counts: Counts) -> Cycles {
  times: i128 = match charge {
    :miss => counts.misses
    :fault => counts.faults
    :zero => counts.zeroed
    :copy => counts.copied
    :transfer => counts.page_ins + counts.page_outs
  }

  times * @price_of(charge)
}

pub fn Prices.total(self, counts: Counts) -> Cycles {
  Charge.all.sum(charge => @cost_of(charge, counts))
}
