// The state of the interface, and what each of the player's commands does to it.
import ./afternoon { Afternoon, Refusal, Side }
import ./cloth { Depth, Move }
import ./orders

pub type Command = choose(Side) | switch | up | down | number(Depth) | reverse | quit

pub type App {
  pub readonly day: Afternoon,
  // The rope that the player is holding.
  pub readonly side: Side = :left,
  // Why the last command was refused.
  pub readonly refusal: Refusal? = none,
  pub readonly has_quit: Bool = false,
}

pub fn App.new(seed: Int) -> App { App { day: Afternoon.new(orders.deal_pile(seed)) } }

pub fn App.tick(edit self) { @day.tick() }

pub fn App.handle(edit self, command: Command) {
  @refusal = none
  @work(command) catch refusal { @refusal = refusal }
}

fn App.work(edit self, command: Command) {
  match command {
    :choose(side) => @side = side
    :switch => @side = @side.other()
    :up => @hang_deeper(-1)
    :down => @hang_deeper(1)
    :number(depth) => @move(:hang(depth))
    :reverse => @move(:reverse)
    :quit => @has_quit = true
  }
}

fn App.move(edit self, move: Move) { @day.make_move(@side, move) }

// The rope stops when the cloth is clear of the dye, or all of it is under.
fn App.hang_deeper(edit self, levels: Int) {
  job = @day.job(@side) else fail Refusal.empty_rope
  @move(:hang((job.cloth.depth + levels).clamp(0, job.cloth.folding.height)))
}
