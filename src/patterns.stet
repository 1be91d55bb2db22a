// The patterns that customers ask for, and the master's way of making each.
import random
import ./cloth { Bands, Move }
import ./dips { Wanted, darkest_wanted }
import ./folding { strip_count }

// Grade 1 is dyed flat, 2 is reversed, 3 has a fold, 4 has two, and 5 combines them or is dark.
pub const top_grade = 5
pub type Grade = Int where 1 <= it <= top_grade

pub table Pattern | title: Str      | grade: Grade | bands: Bands {
  wet_hem         | "Wet hem"       | 1            | [0, 0, 0, 0, 1, 1, 1, 1]
  morning_sky     | "Morning sky"   | 1            | [1, 1, 1, 1, 1, 2, 2, 2]
  first_rain      | "First rain"    | 1            | [0, 0, 0, 1, 1, 1, 2, 2]
  well_water      | "Well water"    | 1            | [0, 0, 0, 0, 0, 2, 2, 2]
  storm_cloud     | "Storm cloud"   | 2            | [2, 2, 1, 1, 1, 0, 0, 0]
  two_banks       | "Two banks"     | 2            | [1, 1, 0, 0, 0, 0, 1, 1]
  open_door       | "Open door"     | 2            | [2, 1, 1, 0, 0, 0, 1, 1]
  harmattan       | "Harmattan"     | 2            | [3, 3, 2, 2, 1, 1, 1, 1]
  river           | "River"         | 3            | [0, 0, 2, 2, 2, 2, 0, 0]
  calabash        | "Calabash"      | 3            | [1, 1, 2, 3, 3, 2, 1, 1]
  sash            | "Sash"          | 3            | [0, 0, 0, 1, 2, 2, 1, 0]
  turban          | "Turban"        | 3            | [1, 2, 2, 1, 1, 0, 0, 0]
  twin_rivers     | "Twin rivers"   | 4            | [0, 2, 2, 0, 0, 2, 2, 0]
  three_baskets   | "Three baskets" | 4            | [2, 1, 1, 2, 2, 1, 1, 2]
  camel_track     | "Camel track"   | 4            | [3, 1, 0, 0, 1, 3, 3, 1]
  guinea_fowl     | "Guinea fowl"   | 4            | [2, 2, 0, 0, 2, 2, 0, 0]
  city_gate       | "City gate"     | 5            | [2, 0, 1, 3, 3, 1, 0, 2]
  night_market    | "Night market"  | 5            | [0, 2, 2, 0, 1, 3, 3, 1]
  dala_hill       | "Dala hill"     | 5            | [0, 1, 2, 3, 4, 4, 3, 2]
  durbar          | "Durbar"        | 5            | [3, 4, 3, 2, 1, 2, 1, 0]
}

// One way to make the pattern from a flat white cloth. Each `hang` is a soaking and then an airing.
pub table method(pattern: Pattern) -> List<Move> {
  :wet_hem       => [:hang(4)]
  :morning_sky   => [:hang(8), :hang(3)]
  :first_rain    => [:hang(5), :hang(2)]
  :well_water    => [:hang(3), :hang(3)]
  :storm_cloud   => [:reverse, :hang(5), :hang(2)]
  :two_banks     => [:hang(2), :reverse, :hang(2)]
  :open_door     => [:hang(2), :reverse, :hang(3), :hang(1)]
  :harmattan     => [:reverse, :hang(8), :hang(4), :hang(2)]
  :river         => [:fold(4), :hang(2), :hang(2)]
  :calabash      => [:fold(4), :hang(4), :hang(2), :hang(1)]
  :sash          => [:fold(3), :hang(2), :hang(1)]
  :turban        => [:fold(6), :hang(3), :hang(1)]
  :twin_rivers   => [:fold(4), :fold(2), :hang(1), :hang(1)]
  :three_baskets => [:fold(4), :fold(2), :reverse, :hang(2), :hang(1)]
  :camel_track   => [:fold(2), :fold(3), :reverse, :hang(2), :hang(1), :hang(1)]
  :guinea_fowl   => [:fold(5), :fold(2), :hang(1), :hang(1)]
  :city_gate     => [:fold(4), :hang(2), :hang(1), :hang(1), :reverse, :hang(1), :hang(1)]
  :night_market  => [:hang(4), :fold(4), :fold(2), :hang(1), :hang(1)]
  :dala_hill     => [:fold(3), :hang(4), :hang(3), :hang(2), :hang(1)]
  :durbar        => [:reverse, :hang(6), :hang(4), :hang(2), :fold(4), :fold(2), :hang(1)]
}

pub type DipCount = Int where 2 <= it <= 6

// With fewer shades in all, white cloth would be a near miss, and would be paid for.
const fewest_shades = 4
pub type NewBands = Wanted where it.sum() >= fewest_shades

// What a customer can ask for. A new pattern comes with the fewest dips that make it.
pub type Design = named(Pattern) | new(NewBands, DipCount)

pub fn Design.bands(self) -> Wanted {
  match self {
    :named(pattern) => pattern.bands
    :new(bands, _) => bands
  }
}

pub fn Design.title(self) -> Text {
  match self {
    :named(pattern) => pattern.title
    :new(_, count) => "{count} dips"
  }
}

// Returns `size` different new patterns, which each take `count` dips at the fewest. Even of two
// dips, which are the rarest, there are hundreds.
pub fn invent(seed: Int, count: DipCount, size: Size) -> List<Design> {
  var rng = random.stream(seed, count), found = List<Design>()
  while found.size < size {
    var bands: Bands = [0; strip_count]
    for i in 0..strip_count { bands[i] = rng.between(0, darkest_wanted) }
    if dips.fewest([0; strip_count], bands) == u8(count)
        and Pattern.all.all(pattern => pattern.bands != bands)
        and NewBands.of(bands) is some(dark_enough) {
      found.push_unique(:new(dark_enough, count))
    }
  }

  found
}
