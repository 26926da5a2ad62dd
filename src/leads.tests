import random
import ./helpers { encoded_of }

fn random_code(size: Size, edit rng: random.Rng) -> Text {
  List.filled_by(size, _ => ["a", "b", "+", "1"][rng.below(4)]).join(" ")
}

test "the leads don't depend on the parts, or on the order in which jobs finish" {
  var rng = random.new(each(0..6))
  texts = List.filled_by(6, _ => random_code(1500, edit rng))
  sources = (texts + texts).map(text => encoded_of(text).packed)
  samples = List.filled_by(5, _ => encoded_of(random_code(16, edit rng)).packed)
  search = Search { ..Search(narrow, samples, sources), parts: List.filled_by(12, i => (i, i + 1)) }

  var agenda = Agenda(search), under_way = List<Job>()
  loop {
    while under_way.size < 4 and agenda.next(12, 4) is some(job) { under_way.push(job) }
    if under_way.is_empty() { break }
    agenda.finish(search.run(under_way.swap_remove(rng.below(under_way.size))))
  }

  expect agenda.leads == best_leads(samples, sources, 1)
  expect agenda.leads.all(lead => lead is some(found) and found.source < 6)
}
