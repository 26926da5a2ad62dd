import ./document { Document }
import ./helpers { numbers, pieces_of, side_of, tiny_language }
import ./shortened { Opened }
import ./trails

// Returns the line on which a sample begins. Each `_` is a gap.
fn origin_line(sample_text: Str, text: Str) -> Size? {
  (sample, source) = (side_of(sample_text), side_of(text))
  (backward_sample, backward_source) = (sample.mirrored(), source.mirrored())
  pieces = pieces_of(sample_text)
  encoded = packed.of(source.codes)
  opened = Opened(text, source.codes, tiny_language().lexicon)
  linker = Linker {
    forward: Pairing { sample, source },
    backward: Pairing { sample: backward_sample, source: backward_source },
    ids: opened.source.ids,
  }

  found = trails.best_trails([pieces[..]], [encoded])[0]
  lead = try linker.best_lead((try found.first()).runs)
  start = try linker.origin(lead, packed.of(sample.codes), encoded, token => {
    opened.document.begins_line(opened.tokens, token)
  })

  var document = Document(text)
  document.place(opened.tokens.start(start)).line
}

const filler = "g(!, [!]);\n"

test "an edit at any token leaves the origin where it is, however much is skipped" {
  skipped = filler.repeat(each(0, 1, 100))
  replacement = each("", "?", "? ? ?")
  tokens =
    "do f ( 1 , 2 , 3 , 4 ) \{ 5 6 7 8 _ 9 10 11 12 13 14 15 16 17 _ 18 19 20 21 22 23 24 25 }"
  words = tokens.split(' ').list()
  source = "do g(1, 2) \{ 5 6 }\n{tokens.replace("_", skipped)}\ndo h() \{ 25 }"
  for at, word in words {
    if word == "_" or at == 0 { continue }
    edited = "{words[..at].join(" ")} {replacement} {words[at + 1..].join(" ")}"
    expect (at, origin_line(edited, source)) == (at, 2)
  }
}

test "short pieces count, if they're a stretch together" {
  source = "!\n1 2 3\n{filler.repeat(100)}4 5 6\n{filler}7 8 9\n{filler}10 11 12\n"
  expect origin_line("1 2 3 _ 4 5 6 _ 7 8 9 _ 10 11 12 _ 13 14 15 _ 16 17 18", source) == 2
  expect origin_line("1 2 3 4 0 _ 0 5 6 0 _ 7 8 9 0 _ 0 10 11 12 0", source) is none
}

test "less than half isn't an origin, even if the rest is in another block or out of order" {
  sample = "( {numbers(0, 17)} _ {numbers(20, 37)} ? ? ? ? )"
  (head, tail, skipped) = (numbers(0, 17), numbers(20, 37), filler.repeat(100))
  expect origin_line(sample, "({head}{skipped}{tail})") == 1
  expect origin_line(sample, "({head}{skipped}) ({tail})") is none
  expect origin_line(sample, "({tail}{skipped}{head})") is none
}

test "the place with the most tokens wins, and then the first, whatever either skips" {
  sample = "( {numbers(0, 10)} _ {numbers(10, 20)} ? )"
  long = "({numbers(0, 10)}{"! ".repeat(2000)}{numbers(10, 20)})\n"
  expect origin_line(sample, "({numbers(0, 19)})\n{long}") == 2
  expect origin_line(sample, "{long}({numbers(0, 20)})") == 1
}

test "of many functions that begin alike, the origin is the one that has the rest" {
  alike = "do f(a, b) \{ a = b + 1; {filler}}\n"
  sample = "do f(x, y) \{ x = y + 1; _ ? {numbers(10, 20)} }"
  real = "do f(a, b) \{ a = b + 1; {filler.repeat(100)} {numbers(10, 20)} }\n"
  expect origin_line(sample, "{alike.repeat(100)}{real}{alike}") == 201
}

test "a function whose head has changed beats the one above, which has the old head" {
  body = "{filler.repeat(100)} {numbers(10, 40)} }"
  expect origin_line(
    "do f(x, y) \{ _ {numbers(10, 40)} }",
    "do g(a, b) \{ 1 }\ndo f(a . b) \{ {body}",
  ) == 2
}

test "where blocks have no brackets, the names tell two beginnings apart" {
  source = "do f(a, b): c = 1\n{filler}do g(p, q): r = 1\n{filler}if r + p + q + 2 + 3\n"
  expect origin_line("do f(x, y): z = 1 _ if z + x + y + 2 + 4", source) == 3
}
