// Some of a source's tokens, by their numbers, in order.

pub type Positions { pub readonly all: List<u32> = [] }

pub fn Positions.new() -> Positions { Positions {} }

pub inline fn Positions.push(edit self, position: Size) {
  require @all.is_empty() or @all[@all.size - 1] < position

  @all.push(u32(position))
}

pub fn Positions.clear(edit self) { @all.clear() }

pub inline fn Positions.first_from(self, from: Size) -> Size? {
  Int(try @all.get(@all.partition_point(position => position < from)))
}
