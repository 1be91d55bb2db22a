// One afternoon at the pit: two ropes, the pile of orders, the time until sunset, what's been sold,
// and the advice and fresh cloths that have been bought.
import bytes { Bytes }
import ./advice { dips_left }
import ./cloth { Bands, Cloth, Move }
import ./folding { strip_count }
import ./orders { Order }
import ./strip { tick_time }

// Five minutes.
pub const sunset_tick = 3000

// How many strips the dye holds at once, from both ropes together.
pub const pit_room = 8

pub type Side = left | right

pub fn Side.other(self) -> Side {
  claim result != self

  if self is :left { :right } else { :left }
}

pub type AdviceState = unpaid | shown | hidden

pub data Job { order: Order, cloth: Cloth, advice: AdviceState = :unpaid }
pub data Sale { order: Order, dyed: Bands }

pub fn Sale.payment(self) -> Int { @order.payment(@dyed) }

pub fn Sale.is_exact(self) -> Bool { @dyed == @order.design.bands() }

// Returns none if no dips can make the cloth exact, if each is aired before the next.
pub fn Job.dips_left(self) -> u8? { dips_left(@cloth, @order.design.bands()) }

pub type Purchase = advice(Order) | fresh_cloth

pub fn Purchase.cost(self) -> Int {
  claim match self {
    :advice(order) => 5 * result == order.price()
    :fresh_cloth => result == 10
  }

  match self {
    :advice(order) => order.price() / 5
    :fresh_cloth => 10
  }
}

pub type Refusal =
  | after_sunset
  | empty_rope
  | too_short
  | pit_full
  | no_last_move
  | still_green
  | too_dear(cost: Int)
  | needs_no_dips
  | beyond_aired_dips
  | still_white

pub type Afternoon {
  pub readonly pile: List<Order>,
  pub readonly left: Job? = none,
  pub readonly right: Job? = none,
  pub readonly sales: List<Sale> = [],
  pub readonly purchases: List<Purchase> = [],
  pub readonly ticks: Int where 0 <= it <= sunset_tick = 0,
}
  claim room_taken(@left) + room_taken(@right) <= pit_room
  // While there's daylight, no order waits in the pile beside an empty rope.
  claim @ticks == sunset_tick or @pile.is_empty() or (@left is not none and @right is not none)
  // No advice is ever shown that hasn't been paid for.
  claim is_paid_up(@left, @purchases) and is_paid_up(@right, @purchases)
  claim every pub method { keeps_orders(self, old self) }

pub Afternoon is Bytes

fn is_paid_up(rope: Job?, purchases: [Purchase]) -> Bool {
  job = rope else return true
  job.advice is :unpaid or purchases.has(:advice(job.order))
}

// Whether no order has been lost or doubled, and no sale taken back.
pub spec fn keeps_orders(now: Afternoon, before: Afternoon) -> Bool {
  before.sales.is_prefix_of(now.sales)
    and every order: Order { copies_of(order, now) == copies_of(order, before) }
}

// How many times an order is in the pile, on a rope or sold.
pub spec fn copies_of(order: Order, day: Afternoon) -> Int {
  day.pile.count_of(order)
    + (if day.left?.order == order { 1 } else { 0 })
    + (if day.right?.order == order { 1 } else { 0 })
    + day.sales.count(sale => sale.order == order)
}

fn room_taken(rope: Job?) -> Int {
  claim result == (rope?.cloth.strips_in_dye() else 0)

  if rope is some(job) { job.cloth.strips_in_dye() } else { 0 }
}

pub fn Afternoon.new(take pile: List<Order>) -> Afternoon {
  claim result.ticks == 0 and result.sales.is_empty() and result.purchases.is_empty()
  claim every order: Order { copies_of(order, result) == (old pile).count_of(order) }
  claim every side: Side {
    if result.job(side) is some(job) { job.cloth == Cloth.new() }
  }

  left = take_up(edit pile)
  right = take_up(edit pile)
  Afternoon { pile, left, right }
}

fn take_up(edit pile: List<Order>) -> Job? {
  order = try pile.first()
  pile.remove(0)
  Job { order, cloth: Cloth.new() }
}

pub fn Afternoon.job(self, side: Side) -> Job? {
  claim result == match side {
    :left => @left
    :right => @right
  }

  if side is :left { @left } else { @right }
}

fn Afternoon.set_job(edit self, side: Side, job: Job?) {
  proved require room_taken(job) + room_taken(@job(side.other())) <= pit_room
  proved require job is not none or @pile.is_empty() or @is_sunset()
  proved require is_paid_up(job, @purchases)

  if side is :left { @left = job } else { @right = job }
}

pub fn Afternoon.strips_in_dye(self) -> Int { room_taken(@left) + room_taken(@right) }

pub fn Afternoon.is_sunset(self) -> Bool {
  claim result == (tick_time * @ticks >= 5m)

  @ticks == sunset_tick
}

pub fn Afternoon.earned(self) -> Int {
  claim result == @sales.sum(sale => sale.order.payment(sale.dyed))
  claim 0 <= result <= 120 * @sales.size

  @sales.sum(sale => sale.payment())
}

pub fn Afternoon.spent(self) -> Int {
  claim 0 <= result <= 24 * @purchases.size

  @purchases.sum(purchase => purchase.cost())
}

// The day's payments, less its purchases.
pub spec fn Afternoon.gain(self) -> Int {
  @sales.sum(sale => sale.order.payment(sale.dyed)) - @purchases.sum(purchase => purchase.cost())
}

// Whether a rope still has the same order, with no strip lighter than it was.
spec fn is_no_lighter(now: Job?, before: Job?) -> Bool {
  earlier = before else return now is none
  later = now else return false
  later.order == earlier.order
    and every i in 0..strip_count { later.cloth.strips[i].shade >= earlier.cloth.strips[i].shade }
}

spec fn strips_soaking(rope: Job?) -> Int {
  claim result <= room_taken(rope)

  job = rope else return 0
  range_list(0, strip_count).count(i => job.cloth.strips[i].soaked > 0)
}

// However the room is counted, a ninth strip never takes up dye.
pub proof fn at_most_eight_soak(day: Afternoon) {
  claim strips_soaking(day.left) + strips_soaking(day.right) <= 8
}

pub fn Afternoon.tick(edit self) {
  claim if old @is_sunset() { identical(self, old self) } else { @ticks == old @ticks + 1 }
  claim is_no_lighter(@left, old @left) and is_no_lighter(@right, old @right)
  claim @sales == old @sales and @pile == old @pile and @purchases == old @purchases

  // Each cloth's time passes alike, whatever is on the other rope.
  claim every side: Side {
    if not old @is_sunset() and old @job(side) is some(before) {
      @job(side) is some(now) and now.cloth == before.cloth.after_tick()
    }
  }

  if @is_sunset() { return }
  @ticks += 1
  @left = @left.map(job => Job { ..job, cloth: job.cloth.after_tick() })
  @right = @right.map(job => Job { ..job, cloth: job.cloth.after_tick() })
}

pub fn Afternoon.make_move(edit self, side: Side, move: Move) {
  claim if fails { identical(self, old self) }
  claim if succeeds {
    not old @is_sunset() and old @job(side) is some(job) and job.cloth.after_move(move) is not none
  }

  // In daylight, a move that the cloth allows is made exactly when the pit has room for it.
  claim if not old @is_sunset()
      and old @job(side) is some(job)
      and job.cloth.after_move(move) is some(moved) {
    succeeds == (moved.strips_in_dye() + room_taken(old @job(side.other())) <= pit_room)
      and if succeeds { @job(side)?.cloth == moved }
  }

  claim @job(side.other()) == old @job(side.other())
  claim @sales == old @sales and @pile == old @pile and @ticks == old @ticks
  claim if old @job(side) is some(before) {
    @job(side) is some(now) and now.order == before.order and every i in 0..strip_count {
      now.cloth.strips[i].shade == before.cloth.strips[i].shade
        and now.cloth.strips[i].green == before.cloth.strips[i].green
    }
  }

  if @is_sunset() { fail Refusal.after_sunset }
  job = @job(side) else fail Refusal.empty_rope
  moved = job.cloth.after_move(move) else fail Refusal.too_short
  @check_room(side, moved)
  @set_job(side, Job { ..job, cloth: moved })
}

// The other cloth may since have taken the room that this one had. The move is then kept for later.
pub fn Afternoon.take_back(edit self, side: Side) {
  claim if fails { identical(self, old self) }
  claim @job(side.other()) == old @job(side.other()) and is_no_lighter(@job(side), old @job(side))
  claim @sales == old @sales and @pile == old @pile and @ticks == old @ticks

  // In daylight, a last move is taken back exactly when the pit has room for that.
  claim if not old @is_sunset()
      and old @job(side) is some(job)
      and job.cloth.taken_back() is some(restored)
      and restored.strips_in_dye() + room_taken(old @job(side.other())) <= pit_room {
    succeeds and @job(side) == Job { ..job, cloth: restored }
  } else {
    fails
  }

  if @is_sunset() { fail Refusal.after_sunset }
  job = @job(side) else fail Refusal.empty_rope
  restored = job.cloth.taken_back() else fail Refusal.no_last_move
  @check_room(side, restored)
  @set_job(side, Job { ..job, cloth: restored })
}

// Fails if the cloth wouldn't fit in the pit from this rope.
fn Afternoon.check_room(self, side: Side, piece: Cloth) {
  if piece.strips_in_dye() + room_taken(@job(side.other())) > pit_room { fail Refusal.pit_full }
}

// Returns what handing over this rope's cloth would come to. A green cloth has to air first, except
// at sunset, when it goes as it is.
pub fn Afternoon.offer(self, side: Side) -> Sale {
  job = @job(side) else fail Refusal.empty_rope
  if job.cloth.is_green() and not @is_sunset() { fail Refusal.still_green }
  Sale { order: job.order, dyed: job.cloth.bands() }
}

// Sells this rope's cloth, and hangs a white one for the next order if there's still daylight.
pub fn Afternoon.hand_over(edit self, side: Side) -> Sale {
  claim if fails { identical(self, old self) }
  claim @job(side.other()) == old @job(side.other()) and @ticks == old @ticks
  claim @purchases == old @purchases and @gain() >= old @gain()

  // A cloth is refused only while it's green and there's daylight to air it in.
  claim succeeds == (old @job(side) is some(job) and (old @is_sunset() or not job.cloth.is_green()))

  // In daylight, nobody loses a shade by handing a cloth over too soon.
  claim if succeeds and not @is_sunset() and old @job(side) is some(job) {
    every i in 0..strip_count { result.dyed[i] == job.cloth.strips[i].shade_when_aired() }
  }

  // The customer gets their own cloth, strip for strip in its original order, and pays once.
  claim if succeeds {
    old @job(side) is some(job)
      and result.order == job.order
      and @sales == old @sales + [result]
      and every i in 0..strip_count { result.dyed[i] == job.cloth.strips[i].shade }
  }

  // The order leaves the rope, and none is lost from the pile or taken from it twice.
  claim if succeeds {
    if @job(side) is some(next) {
      [next.order] + @pile == old @pile and next.cloth == Cloth.new() and not @is_sunset()
    } else {
      @pile == old @pile and (@pile.is_empty() or @is_sunset())
    }
  }

  sale = @offer(side)
  next = if @is_sunset() { none } else { take_up(edit @pile) }
  @sales.push(sale)
  @set_job(side, next)
  sale
}

pub spec fn Job.can_buy_advice(self, purse: Int) -> Bool {
  @advice is :unpaid and @dips_left() is some(left) and left > 0 and @order.price() <= 5 * purse
}

// Buys and shows the advice for this rope's order. If that's been paid for, it's hidden or shown.
pub fn Afternoon.ask_advice(edit self, side: Side, purse: Int) {
  claim if fails { identical(self, old self) }
  claim @job(side.other()) == old @job(side.other())
  claim @sales == old @sales and @pile == old @pile and @ticks == old @ticks

  // Nobody pays twice, pays for a cloth that has no way left, or pays more than they have.
  claim succeeds
    == (old @job(side) is some(job) and (job.advice is not :unpaid or job.can_buy_advice(purse)))
  claim if succeeds and old @job(side) is some(job) {
    @job(side) == Job { ..job, advice: if job.advice is :shown { :hidden } else { :shown } }
      and @purchases
        == if job.advice is :unpaid {
          old @purchases + [:advice(job.order)]
        } else {
          old @purchases
        }
  }

  job = @job(side) else fail Refusal.empty_rope
  if job.advice is :unpaid {
    left = job.dips_left() else fail Refusal.beyond_aired_dips
    if left == 0 { fail Refusal.needs_no_dips }
    check_purse(purse, :advice(job.order))
    @purchases.push(:advice(job.order))
  }

  @set_job(side, Job { ..job, advice: if job.advice is :shown { :hidden } else { :shown } })
}

// Fails if this rope's cloth can't be replaced.
pub fn Afternoon.check_fresh_cloth(self, side: Side, purse: Int) {
  job = @job(side) else fail Refusal.empty_rope
  if job.cloth.is_white() { fail Refusal.still_white }
  check_purse(purse, :fresh_cloth)
}

pub fn Afternoon.buy_fresh_cloth(edit self, side: Side, purse: Int) {
  claim if fails { identical(self, old self) }
  claim @job(side.other()) == old @job(side.other())
  claim @sales == old @sales and @pile == old @pile and @ticks == old @ticks
  claim succeeds == (old @job(side) is some(job) and not job.cloth.is_white() and purse >= 10)

  // The order stays, and so does its advice.
  claim if succeeds and old @job(side) is some(job) {
    @job(side) == Job { ..job, cloth: Cloth.new() }
      and @purchases == old @purchases + [:fresh_cloth]
  }

  @check_fresh_cloth(side, purse)
  @purchases.push(:fresh_cloth)
  @set_job(side, @job(side).map(job => Job { ..job, cloth: Cloth.new() }))
}

fn check_purse(purse: Int, purchase: Purchase) {
  if purchase.cost() > purse { fail Refusal.too_dear(purchase.cost()) }
}
