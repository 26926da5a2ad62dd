// The limits on the steps that src/ways.stet may take for one sample.
//
// In each source a search first tries with its *free* steps. If those aren't enough, it tries again
// with as many more, and with the sample's *spare* steps, which all the sources share.
import ./shortened { Piece }
import ./ways { OutOfSteps }

pub const spare_for_matches = 200_000_000
pub const spare_for_drift = 200_000_000

// These are far fewer, since the run goes on, and many samples may use them up.
pub const spare_for_last_resort = 20_000_000

// It took too long to decide the sample that has this index, so the run is refused.
pub type TooVague { pub sample: Size }

// These are enough for a sample with many names to have them compared, and for one that begins in
// many places to be tried at each.
fn free_steps(pieces: [Piece], source_size: Size) -> Int {
  names = pieces.sum(piece => piece.names.size)
  50 * source_size + 2 * names * names
}

// One sample's spare steps.
pub type Budget { limit: Int, taken: Int = 0, has_run_out: Bool = false }

pub fn Budget.new(spare_steps: Int) -> Budget { Budget { limit: spare_steps } }

// Calls `search` with the free steps for a source of this size, and with those of a second try to
// count down. Returns none if it runs out.
pub inline fn Budget.spend<R: Owned>(
  edit self,
  pieces: [Piece],
  source_size: Size,
  search: fn(Int, edit Int) -> R fails OutOfSteps,
) -> R? {
  free = free_steps(pieces, source_size)
  var steps = free + @limit - @taken
  found = search(free, edit steps) catch OutOfSteps(_) {
    @has_run_out = true
    return none
  }

  @taken = max(@taken, @limit - steps)
  found
}

// A search may finish a few steps past the limit, so this can be true though none has run out.
pub fn Budget.is_exceeded(self) -> Bool { @has_run_out or @taken > @limit }

// Counts what the same sample has spent on another core too.
pub fn Budget.add(edit self, other: Budget) {
  @taken += other.taken
  @has_run_out = @has_run_out or other.has_run_out
}
