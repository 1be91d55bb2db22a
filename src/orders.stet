// The piles of orders, for a single afternoon and for each day of a week, and what a customer pays.
import random
import ./cloth { Bands }
import ./folding { strip_count }
import ./patterns { Design, Pattern, top_grade }

const orders_per_grade = 2
pub const pile_size = top_grade * orders_per_grade

pub table Customer | title: Str {
  amina            | "Amina"
  bello            | "Bello"
  binta            | "Binta"
  danladi          | "Danladi"
  garba            | "Garba"
  hadiza           | "Hadiza"
  jummai           | "Jummai"
  ladi             | "Ladi"
  musa             | "Musa"
  sani             | "Sani"
  talatu           | "Talatu"
  yusuf            | "Yusuf"
}

pub data Order { customer: Customer, design: Design }

// Returns the orders in the sequence that they're taken up, which is easiest first.
pub fn deal_pile(seed: Int) -> List<Order> {
  var rng = random.new(seed), chosen = List<Pattern>()
  for grade in 1..=top_grade {
    chosen.extend(rng.sample(Pattern.all.filter(each => each.grade == grade), orders_per_grade))
  }

  customers = rng.sample(Customer.all, pile_size)
  List.filled_by(pile_size, i => Order { customer: customers[i], design: :named(chosen[i]) })
}

pub const last_day = 5
pub type DayNumber = Int where 1 <= it <= last_day

// Returns the pile for a day of a week. The patterns of one count are invented together, and then
// split between the two days that have them, so that none comes twice.
pub fn deal_day(seed: Int, day: DayNumber) -> List<Order> {
  if day == 1 { return deal_pile(seed) }
  half = pile_size / 2
  easier = patterns.invent(seed, day, pile_size)
  harder = patterns.invent(seed, day + 1, pile_size)
  chosen = easier[half..] + harder[..half]

  // The patterns have the positive streams.
  var rng = random.stream(seed, -day)
  customers = rng.sample(Customer.all, pile_size)
  List.filled_by(pile_size, i => Order { customer: customers[i], design: chosen[i] })
}

// In cowries.
pub fn Order.price(self) -> Int {
  claim result == match @design {
    :named(pattern) => [20, 30, 40, 50, 60][pattern.grade - 1]
    :new(_, count) => [40, 60, 80, 100, 120][count - 2]
  }

  match @design {
    :named(pattern) => 10 + 10 * pattern.grade
    :new(_, count) => 20 * count
  }
}

// How many shades the cloth is from the order, added up over its strips.
pub fn Order.shades_off(self, dyed: Bands) -> Int {
  claim result >= 0
  claim result == range_list(0, strip_count).sum(i => {
    max(dyed[i], @design.bands()[i]) - min(dyed[i], @design.bands()[i])
  })

  claim (result == 0) == (dyed == @design.bands())

  var total = 0
  for i in 0..strip_count { total += (dyed[i] - @design.bands()[i]).abs() }
  total
}

pub fn Order.payment(self, dyed: Bands) -> Int {
  claim 0 <= result <= @price()
  claim (result == @price()) == (dyed == @design.bands())
  claim if dyed == [0; strip_count] { result == 0 }

  // A near miss earns three, two or one fifths of the price, with nothing lost to rounding.
  claim if dyed != @design.bands() { 5 * result == @price() * max(4 - @shades_off(dyed), 0) }

  @price() * percent_paid(@shades_off(dyed)) / 100
}

table percent_paid(shades_off: Int) -> Int {
  0    => 100
  1    => 60
  2    => 40
  3    => 20
  else => 0
}
