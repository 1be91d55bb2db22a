// The afternoon's pile of orders, and what a customer pays.
import random
import ./cloth { Bands }
import ./folding { strip_count }
import ./patterns { Pattern, top_grade }

const orders_per_grade = 2
pub const pile_size = top_grade * orders_per_grade

pub table Customer | title: Str {
  amina            | "Amina"
  bello            | "Bello"
  binta            | "Binta"
  danladi          | "Danladi"
  garba            | "Garba"
  hadiza           | "Hadiza"
  jummai           | "Jummai"
  ladi             | "Ladi"
  musa             | "Musa"
  sani             | "Sani"
  talatu           | "Talatu"
  yusuf            | "Yusuf"
}

pub data Order { customer: Customer, pattern: Pattern }

// Returns the orders in the sequence that they're taken up, which is easiest first.
pub fn deal_pile(seed: Int) -> List<Order> {
  var rng = random.new(seed), chosen = List<Pattern>()
  for grade in 1..=top_grade {
    chosen.extend(rng.sample(Pattern.all.filter(each => each.grade == grade), orders_per_grade))
  }

  customers = rng.sample(Customer.all, pile_size)
  List.filled_by(pile_size, i => Order { customer: customers[i], pattern: chosen[i] })
}

// In cowries.
pub fn Order.price(self) -> Int {
  claim result == [20, 30, 40, 50, 60][@pattern.grade - 1]

  10 + 10 * @pattern.grade
}

// How many shades the cloth is from the order, added up over its strips.
pub fn Order.shades_off(self, dyed: Bands) -> Int {
  claim result >= 0
  claim result == range_list(0, strip_count).sum(i => {
    max(dyed[i], @pattern.bands[i]) - min(dyed[i], @pattern.bands[i])
  })

  claim (result == 0) == (dyed == @pattern.bands)

  var total = 0
  for i in 0..strip_count { total += (dyed[i] - @pattern.bands[i]).abs() }
  total
}

pub fn Order.payment(self, dyed: Bands) -> Int {
  claim 0 <= result <= @price()
  claim (result == @price()) == (dyed == @pattern.bands)
  claim if dyed == [0; strip_count] { result == 0 }

  // A near miss earns three, two or one fifths of the price, with nothing lost to rounding.
  claim if dyed != @pattern.bands { 5 * result == @price() * max(4 - @shades_off(dyed), 0) }

  @price() * percent_paid(@shades_off(dyed)) / 100
}

table percent_paid(shades_off: Int) -> Int {
  0    => 100
  1    => 60
  2    => 40
  3    => 20
  else => 0
}
