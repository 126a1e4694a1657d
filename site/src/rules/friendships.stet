// Who has met whom. There's a way to make a friendship, and none to end one.

pub type Friendships {
  // Each resident's friends, in the order that they met.
  pub readonly circles: List<List<Int>>,
  // Each friendship, in the order that they were made.
  pub readonly history: List<(Int, Int)> = [],
}
  // Friendship is always mutual.
  claim every a in 0..@circles.size {
    every b: Int {
      if @circles[a].has(b) { 0 <= b < @circles.size and @circles[b].has(a) }
    }
  }
  // The history, which is what's saved and counted, has just the friendships that the circles have.
  claim every a: Int {
    every b: Int {
      (0 <= a < @circles.size and @circles[a].has(b)) == lists(@history, a, b)
    }
  }
  // It has each of them once, so none is counted twice.
  claim every later in 0..@history.size {
    not lists(@history[..later], @history[later].0, @history[later].1)
  }

// Whether these two are one of the pairs, either way round.
pub spec fn lists(pairs: [(Int, Int)], a: Int, b: Int) -> Bool {
  pairs.has((a, b)) or pairs.has((b, a))
}

pub fn Friendships.new(population: Size) -> Friendships {
  claim result.circles.size == population and result.count() == 0

  Friendships { circles: List.filled(population, List<Int>()) }
}

pub fn Friendships.has(self, a: Int, b: Int) -> Bool {
  0 <= a < @circles.size and @circles[a].has(b)
}

pub fn Friendships.count(self) -> Int { @history.size }

pub fn Friendships.add(edit self, a: Int, b: Int) {
  require 0 <= a < @circles.size and 0 <= b < @circles.size and a != b
  claim @circles.size == old @circles.size
  claim @count() == old @count() + (if (old self).has(a, b) { 0 } else { 1 })
  claim every x: Int {
    every y: Int {
      @has(x, y) == ((old self).has(x, y) or (x == a and y == b) or (x == b and y == a))
    }
  }

  if @has(a, b) { return }
  @circles[a].push(b)
  @circles[b].push(a)
  @history.push((a, b))
}

pub spec fn are_kept(before: Friendships, after: Friendships) -> Bool {
  every a: Int {
    every b: Int {
      if before.has(a, b) { after.has(a, b) }
    }
  }
}
