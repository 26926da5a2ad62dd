import random
import ./helpers { bytes_of, encoded_of }

fn hits_of(wanted: Filter, bytes: [u8]) -> List<Hit> {
  var hits = List<Hit>(), sweep = Sweep()
  wanted.each_batch(bytes, edit sweep, batch => hits.extend(batch))
  hits
}

test "a filter finds its windows under any names" {
  windows = ["x + x", "x + y", "y + y"].map(text => Window.of(bytes_of(text)))
  (same, different) = (windows[0].hash, windows[1].hash)
  expect windows[2].hash == same and same != different
  expect hits_of(Filter(3, windows), bytes_of("a + b + b + if + a"))
    == [Hit { start: 0, hash: different }, Hit { start: 2, hash: same }]
}

test "a filter misses no window, with a sieve or without, even at the edge of a batch" {
  var rng = random.new(1)
  width = each(1, 2, 4, 8)
  words = List.filled_by(batch_size + each(0, 3, 7, 8, 200), _ => {
    if rng.below(2) == 0 { "{rng.below(9)}" } else { "n{rng.below(5)}" }
  })

  bytes = bytes_of(words.join(" "))
  starts = List.filled_by(each(20, max_sieve_windows + 1), _ => rng.below(bytes.size - width))
  windows = (starts + [bytes.size - width]).map(start => Window.of(bytes[start..][..width]))
  wanted = Set.of(windows.map(window => window.hash))
  var expected = List<Hit>()
  rolling.each_window(bytes, width, (start, hash) => {
    if wanted.has(hash) { expected.push(Hit { start, hash }) }
  })

  expect hits_of(Filter(width, windows), bytes).filter(hit => wanted.has(hit.hash)) == expected
}
