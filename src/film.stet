// The liquid's accounts. The physics proposes amounts in floating point, but only this module can
// change what a cell holds, so no mistake there can make or lose liquid.

// One unit is an attoliter: a square micrometer of film, one nanometer thick.
pub type Units = Int where it >= 0

pub type Film {
  pub readonly cells: List<Units>,
  pub readonly at_start: Units,
  pub readonly evaporated: Units = 0,
  pub readonly dripped: Units = 0,
}
  // Liquid leaves only by evaporating or dripping, and none appears from nowhere.
  claim @cells.sum() + @evaporated + @dripped == @at_start

pub fn Film.new(take cells: List<Units>) -> Film {
  claim result.cells == old cells and result.evaporated == 0 and result.dripped == 0

  at_start = cells.sum()
  Film { cells, at_start }
}

// Moves the amount, or all that the cell has if that's less.
pub fn Film.move(edit self, from: Int, to: Int, amount: Units) {
  claim @at_start == old @at_start and @cells.size == old @cells.size
  claim @evaporated == old @evaporated and @dripped == old @dripped
  claim if from != to { @cells[to] == old @cells[to] + min(amount, old @cells[from]) }
  claim if from != to { @cells[from] == max(old @cells[from] - amount, 0) }
  claim if from == to { @cells[from] == old @cells[from] }
  claim every other, units in old @cells {
    if other != from and other != to { @cells[other] == units }
  }

  moved = min(amount, @cells[from])
  @cells[from] -= moved
  @cells[to] += moved
}

// Dries up the amount, or all that the cell has if that's less.
pub fn Film.evaporate(edit self, cell: Int, amount: Units) {
  claim @at_start == old @at_start and @cells.size == old @cells.size
  claim @dripped == old @dripped
  claim @cells[cell] == max(old @cells[cell] - amount, 0)
  claim every other, units in old @cells {
    if other != cell { @cells[other] == units }
  }

  dried = min(amount, @cells[cell])
  @cells[cell] -= dried
  @evaporated += dried
}

// Lets fall whatever the cell holds beyond its capacity.
pub fn Film.drip(edit self, cell: Int, capacity: Units) {
  claim @at_start == old @at_start and @cells.size == old @cells.size
  claim @evaporated == old @evaporated
  claim @cells[cell] == min(old @cells[cell], capacity)
  claim every other, units in old @cells {
    if other != cell { @cells[other] == units }
  }

  if @cells[cell] > capacity {
    @dripped += @cells[cell] - capacity
    @cells[cell] = capacity
  }
}

test "each way of leaving is counted apart" {
  var film = Film([100, 50])
  film.move(0, 1, 30)
  film.evaporate(0, 5)
  film.drip(0, 70)
  film.drip(1, 70)
  expect film == Film { cells: [65, 70], at_start: 150, evaporated: 5, dripped: 10 }
}

test "a cell can't give more than it has" {
  var film = Film([3, 4])
  film.move(0, 1, 1000)
  expect film.cells == [0, 7]
  film.evaporate(1, 1000)
  expect film == Film { cells: [0, 0], at_start: 7, evaporated: 7 }
}
