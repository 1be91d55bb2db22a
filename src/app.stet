// The state of the interface, and what each of the player's commands does to it.
import ./afternoon { Afternoon, Refusal, Sale, Side }
import ./cloth { Cloth, Depth, Move }
import ./orders { Order }

pub type Command =
  | choose(Side)
  | switch
  | up
  | down
  | number(Depth)
  | fold
  | reverse
  | unfold
  | confirm
  | yes
  | cancel
  | quit

pub type Mode =
  | working
  | creasing(flap: Depth)  // choosing how many levels to fold up
  | asking(Sale)           // whether to hand over a cloth that isn't right
  | unfolding(Sale, ticks: Int)

pub type App {
  pub readonly day: Afternoon,
  pub readonly mode: Mode = :working,
  // The rope that the player is holding.
  pub readonly side: Side = :left,
  // Why the last command was refused.
  pub readonly refusal: Refusal? = none,
  pub readonly has_quit: Bool = false,
}

pub fn App.new(take pile: List<Order>) -> App { App { day: Afternoon.new(pile) } }

// The afternoon waits while a customer looks at a cloth.
pub fn App.tick(edit self) {
  match @mode {
    :working | :creasing(_) | :asking(_) => @day.tick()
    :unfolding(sale, ticks) => @mode = :unfolding(sale, ticks + 1)
  }
}

pub fn App.handle(edit self, command: Command) {
  @refusal = none
  @obey(command) catch refusal { @refusal = refusal }
}

fn App.obey(edit self, command: Command) {
  match @mode {
    :working => @work(command)
    :creasing(flap) => @choose_crease(flap, command)
    :asking(_) => @answer(command)
    :unfolding(_, _) => if command is :confirm | :cancel | :number(0) | :quit { @mode = :working }
  }
}

fn App.work(edit self, command: Command) {
  match command {
    :choose(side) => @side = side
    :switch => @side = @side.other()
    :up => @hang_deeper(-1)
    :down => @hang_deeper(1)
    :number(depth) => @move(:hang(depth))
    :fold => @start_fold()
    :reverse => @move(:reverse)
    :unfold => @move(:unfold)
    :confirm => @offer_cloth()
    :yes | :cancel => {}
    :quit => @has_quit = true
  }
}

fn App.held_cloth(self) -> Cloth {
  job = @day.job(@side) else fail Refusal.empty_rope
  job.cloth
}

fn App.move(edit self, move: Move) { @day.make_move(@side, move) }

// The rope stops when the cloth is clear of the dye, or all of it is under.
fn App.hang_deeper(edit self, levels: Int) {
  held = @held_cloth()
  @move(:hang((held.depth + levels).clamp(0, held.folding.height)))
}

// Lifts the cloth, and offers to fold it in half.
fn App.start_fold(edit self) {
  folds = @held_cloth().folding
  half = folds.height / 2
  if not folds.can_fold(half) { fail Refusal.too_short }
  @move(:hang(0))
  @mode = :creasing(half)
}

fn App.choose_crease(edit self, flap: Depth, command: Command) {
  match command {
    :up => @move_crease(flap + 1)
    :down => @move_crease(flap - 1)
    :number(0) => @mode = :working
    :number(levels) => @finish_fold(levels)
    :fold | :confirm => @finish_fold(flap)
    else => {
      @mode = :working
      @work(command)
    }
  }
}

fn App.move_crease(edit self, flap: Int) {
  if @held_cloth().folding.can_fold(flap) { @mode = :creasing(flap) }
}

fn App.finish_fold(edit self, flap: Depth) {
  @move(:fold(flap))
  @mode = :working
}

// A cloth that isn't right takes a different key, so that a stray Enter can't throw an order away.
fn App.offer_cloth(edit self) {
  sale = @day.offer(@side)
  if sale.dyed == sale.order.pattern.bands { @hand_over(@side) } else { @mode = :asking(sale) }
}

fn App.answer(edit self, command: Command) {
  @mode = :working
  if command is :yes { @hand_over(@side) } else { @work(command) }
}

fn App.hand_over(edit self, side: Side) {
  @mode = :unfolding(@day.hand_over(side), 0)
  if @day.job(side) is none { @side = side.other() }
}
