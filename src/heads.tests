import ./document { Document }
import ./helpers { encoded_of, numbers, tokens_of }
import ./leads

data Start { source: Size, token: Size }

fn start_of(text: Str, texts: [Text]) -> Start? {
  (sample, sources) = (encoded_of(text).packed, texts.map(each => encoded_of(each)))
  lead = try leads.best_leads([sample], sources.map(source => source.packed), 1)[0]
  (document, tokens) = (Document(texts[lead.source]), tokens_of(texts[lead.source]))
  token = try origin(
    sample,
    lead.chain,
    sources[lead.source].packed,
    at => document.begins_line(tokens, at),
  )
  Start { source: lead.source, token }
}

test "an edit at any token leaves the origin where it is" {
  size = each(9, 16, 17, 40)
  edit_kind = each("insert", "remove", "replace")
  for at in 1..size - 1 {
    middle = match edit_kind {
      "insert" => "! {at}"
      "remove" => ""
      else => "!"
    }

    source = numbers(100, 110) + numbers(0, at) + middle + numbers(at + 1, size) + numbers(110, 120)
    start = start_of(numbers(0, size), ["0 1", source])
    expect start == Start { source: 1, token: 10 }
  }
}

test "the place with the most tokens beats the one with the longest start" {
  long_start = numbers(0, 25)
  edited = numbers(0, 3) + "!" + numbers(4, 20) + "! !" + numbers(21, 40)
  expect start_of(numbers(0, 40), [long_start, edited]) == Start { source: 1, token: 0 }
}

test "a sample that has an extra parameter still begins at its function" {
  body = ") " + numbers(0, 30)
  source = "a + b + c + d\nif f (x {body}"
  expect start_of("if f (extra . kind, x {body}", [source]) == Start { source: 0, token: 7 }
}

test "the function above isn't the origin just for beginning like the sample" {
  body = ") " + numbers(0, 30)
  source = "if g (a . b)\n{"!\n".repeat(4)}if f (x {body}"
  expect start_of("if f (extra . kind, x {body}", [source]) == Start { source: 0, token: 11 }
}

test "a start is found on the far side of a large insertion" {
  source = "!" + numbers(0, 12) + numbers(100, 300) + numbers(12, 40)
  expect start_of(numbers(0, 40), [source]) == Start { source: 0, token: 1 }
}

test "a long sample's chain isn't lost among the chance runs of its boilerplate" {
  var parts = List<Text>()
  for part in 0..5 {
    parts.push(List.filled_by(50, i => "{part * 50 + i} a = b + c (d, e);").join(" "))
  }

  expect start_of(parts.join(" "), ["! " + parts.join(" ! ")]) == Start { source: 0, token: 1 }
}

test "a sample may begin before its source does, or end after it" {
  expect start_of(numbers(0, 40), [numbers(10, 40)]) == Start { source: 0, token: 0 }
  expect start_of(numbers(0, 40), [numbers(0, 30)]) == Start { source: 0, token: 0 }
}

test "less than half isn't an origin, even if the rest is elsewhere or out of order" {
  expect start_of(numbers(0, 40), [numbers(0, 20)]) is not none
  expect start_of(numbers(0, 40), [numbers(0, 19), numbers(19, 38)]) is none
  expect start_of(numbers(0, 40), [numbers(19, 38) + numbers(0, 19)]) is none
  expect start_of("1 2 3", ["1 2 4"]) is none
}
