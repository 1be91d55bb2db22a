// A week of afternoons: the accounts of the days that are over, the purse, and what it wins.
import bytes { Bytes }
import ./afternoon { Afternoon }
import ./orders { DayNumber, last_day }

pub const first_purse = 20
pub const purse_for_journeyman = 1800
pub const purse_for_pit = 3000

pub data Account { takings: Size, spending: Size, exact_cloths: Size }

pub fn Account.of(day: Afternoon) -> Account {
  exact_cloths = day.sales.count(sale => sale.is_exact())
  Account { takings: day.earned(), spending: day.spent(), exact_cloths }
}

// Today isn't among the past days, even once it's evening.
pub type Week { pub readonly past: List<Account> = [] }
  claim @past.size < last_day

pub Week is Bytes

pub fn Week.new() -> Week { Week {} }

pub fn Week.day_number(self) -> DayNumber { @past.size + 1 }

spec fn Week.opening_balance(self) -> Int { 20 + @past.sum(day => day.takings - day.spending) }

pub spec fn Week.balance(self, today: Afternoon) -> Int { @opening_balance() + today.gain() }

pub fn Week.purse(self, today: Afternoon) -> Int {
  claim never panics
  claim result == @balance(today)

  first_purse + @past.sum(day => day.takings - day.spending) + today.earned() - today.spent()
}

pub spec fn Week.is_morning_after(self, earlier: Week, yesterday: Afternoon) -> Bool {
  @day_number() == earlier.day_number() + 1 and @opening_balance() == earlier.balance(yesterday)
}

// Returns the week as it is the next morning, or none after its last day.
pub fn Week.after(self, today: Afternoon) -> Week? {
  claim (result is none) == (@day_number() == 5)
  claim if result is some(tomorrow) { tomorrow.is_morning_after(self, today) }

  if @day_number() == last_day { return none }
  Week { past: @past + [Account.of(today)] }
}

pub type Future = apprentice | journeyman | own_pit

pub fn future(purse: Int) -> Future {
  claim (result is :own_pit) == (purse >= 3000) and (result is :apprentice) == (purse < 1800)

  if purse >= purse_for_pit { return :own_pit }
  if purse >= purse_for_journeyman { :journeyman } else { :apprentice }
}
