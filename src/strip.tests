// A stretch of time in the dye or in the air, in ticks.
type Spell = dye(u8) | air(u8)

fn after(spells: [Spell]) -> Strip {
  var strip = Strip.new()
  for is_in_dye in history(spells) { strip = strip.after_tick(is_in_dye) }
  strip
}

// For each tick, whether the strip was in the dye.
fn history(spells: [Spell]) -> List<Bool> {
  spells.flat_map(spell => match spell {
    :dye(ticks) => List.filled(ticks, true)
    :air(ticks) => List.filled(ticks, false)
  })
}

test "a soaked strip is green, and turns blue in the air" {
  expect after([:dye(30)]).green == 1 and after([:dye(30)]).shade == 0
  expect after([:dye(30), :air(49)]).shade == 0
  expect after([:dye(30), :air(50)]) == Strip { shade: 1 }
}

test "a soaking that's cut short counts for nothing" {
  expect after([:dye(29), :air(1), :dye(29), :air(50)]) == Strip.new()
}

test "an airing that's cut short starts again, and the second dip is wasted" {
  expect after([:dye(30), :air(49), :dye(30), :air(49)]).shade == 0
  expect after([:dye(30), :air(49), :dye(30), :air(50)]).shade == 1
}

test "two dips are quicker than one long one" {
  expect after([:dye(30), :air(50), :dye(30), :air(50)]).shade == 2
  expect after([:dye(149), :air(50)]).shade == 1
  expect after([:dye(150), :air(50)]).shade == 2
  expect after([:dye(255), :dye(255), :air(50)]).shade == 2
}

test "the darkest shade gets no darker" {
  expect after(List.filled(7, 0).flat_map(_ => [Spell.dye(30), Spell.air(50)])).shade == 5
}

// Reads the shade from whole soakings and airings, without counting tick by tick.
fn model_shade(ticks: [Bool]) -> Int {
  var shade = 0, longest_soak = 0
  for run in ticks.chunks_by(is_in_dye => is_in_dye) {
    if run[0] {
      longest_soak = max(longest_soak, run.size)
    } else if run.size >= 50 {
      shade += [30, 150].count(needed => longest_soak >= needed)
      longest_soak = 0
    }
  }

  min(shade, 5)
}

test "the shade follows from the finished soakings and airings" (spells: List<Spell>) {
  expect after(spells).shade == model_shade(history(spells))
}

test "nothing is quicker than a short dip for each shade" (spells: List<Spell>) {
  expect after(spells).shade * 80 <= history(spells).size
}
