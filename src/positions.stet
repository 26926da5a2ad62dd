// Some of a source's tokens, by their numbers, in order.

pub type Positions { pub readonly all: List<u32> = [] }
  claim every i, position in @all {
    every j in 0..i { @all[j] < position }
  }

pub spec fn Positions.has(self, position: Int) -> Bool {
  any each in @all { each == position }
}

pub fn Positions.new() -> Positions { Positions {} }

pub inline fn Positions.push(edit self, position: Size) {
  require @all.is_empty() or @all[@all.size - 1] < position
  claim @all == old @all + [u32(position)]

  @all.push(u32(position))
}

pub fn Positions.clear(edit self) { @all.clear() }

pub inline fn Positions.first_from(self, from: Size) -> Size? {
  claim if result is some(first) { from <= first and @has(first) }
  claim every position in @all {
    position < from or result is some(first) and first <= position
  }

  Int(try @all.get(@all.partition_point(position => position < from)))
}
