import random

test "every code comes back" (seed: u32) {
  var rng = random.new(seed)
  limit = [100, 130, 300, 0x1_0001, 1 << 31][rng.below(5)]
  encoded = List.filled_by(rng.below(700), _ => {
    value = u32(if rng.below(9) == 0 { limit - 1 } else { rng.below(limit) })
    if rng.below(2) == 0 { value } else { codes.of_fixed(max(value, rare_bytes)) }
  })

  var in_pieces = of([])
  for piece in encoded.chunks(1 + rng.below(300)) { in_pieces.append(piece) }
  expect of(encoded).unpack(0, encoded.size) == encoded
  expect in_pieces.unpack(0, encoded.size) == encoded
}

test "bytes are wide from the first code that doesn't fit" {
  encoded = [126, 127, codes.of_fixed(127), codes.of_fixed(128), codes.of_fixed(143)]
  expect of(encoded).bytes() == [254, far_name, 127, 0, 15]
}
