// Syrup and glitter, in whole units: drops of the one and flecks of the other. A fleck always
// rides in a drop, so it can't be left behind in a crack that has closed.
pub data Cargo { syrup: Int = 0, glitter: Int = 0 } where 0 <= glitter <= syrup

// Syrup as it's mixed, with a fleck in every second drop.
pub fn Cargo.mixed(drops: Size) -> Cargo { Cargo { syrup: drops, glitter: drops / 2 } }

pub fn Cargo.is_empty(self) -> Bool { @syrup == 0 }

pub fn Cargo.add(edit self, more: Cargo) {
  self = Cargo { syrup: @syrup + more.syrup, glitter: @glitter + more.glitter }
}

// Takes out one drop, if there is one. It has a fleck in it if that keeps the rest evenly mixed.
pub fn Cargo.drip(edit self) -> Cargo {
  claim result.syrup == min(old @syrup, 1)
  claim @syrup + result.syrup == old @syrup and @glitter + result.glitter == old @glitter

  if @is_empty() { return Cargo {} }
  drop = Cargo { syrup: 1, glitter: if @glitter > @syrup - @glitter { 1 } else { 0 } }
  self = Cargo { syrup: @syrup - 1, glitter: @glitter - drop.glitter }
  drop
}

test "glitter comes out evenly" {
  var cargo = Cargo.mixed(6), flecks = List<Int>()
  for _ in 0..7 { flecks.push(cargo.drip().glitter) }
  expect flecks == [0, 1, 0, 1, 0, 1, 0] and cargo == Cargo {}
}
