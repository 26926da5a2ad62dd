// Why a scan misses no match, though it only sees a stretch of the source at a time.
part of scanning

spec fn is_complete(log: Log, source: Source) -> Bool {
  every sample, names in log.sought.value {
    matches.has_all(log.entries(sample), names.tokens, source)
  }
}

// In these, `all` counts its starts from token `first`.
spec fn are_matches(
  catalog: Catalog,
  all: [pattern.Match],
  seen: [matching.Token],
  first: Int,
) -> Bool {
  every found in all {
    found.sample < catalog.codes.size
      and matching.is_match(catalog.tokens(found.sample), seen, first + found.start)
  }
}

spec fn are_all_matches(
  catalog: Catalog,
  all: [pattern.Match],
  seen: [matching.Token],
  first: Int,
) -> Bool {
  every sample in 0..catalog.codes.size {
    every start in first..seen.size {
      if catalog.tokens(sample).size > 0
          and matching.is_match(catalog.tokens(sample), seen, start) {
        pattern.has_match(all, sample, start - first)
      }
    }
  }
}

spec fn are_logged(
  catalog: Catalog,
  all: [pattern.Match],
  first: Int,
  known_end: Int,
  source: Int,
  log: Log,
) -> Bool {
  every found in all {
    found.sample < catalog.codes.size
      and (first + found.start + catalog.codes[found.sample].size <= known_end
        or matches.has_entry(log.entries(found.sample), source, first + found.start))
  }
}

proof fn codes_decide(
  catalog: Catalog,
  searcher: Searcher,
  sample: Int,
  seen: [matching.Token],
  first: Int,
  stretch: [Code],
  start: Int,
) {
  require searcher.is_for(catalog.codes), 0 <= sample < catalog.codes.size, start >= 0
  require catalog.dictionary.scheme().encodes(seen, first, stretch)
  claim searcher.is_at(sample, stretch, start)
    == matching.is_match(catalog.tokens(sample), seen, first + start)
  claim catalog.tokens(sample).size == catalog.codes[sample].size

  matching.codes_decide(
    catalog.dictionary.scheme(),
    catalog.tokens(sample),
    catalog.codes[sample].all,
    seen,
    first,
    stretch,
    start,
  )
}

// What the searcher finds in a stretch is just what matches there.
proof fn search_is_exact(
  catalog: Catalog,
  searcher: Searcher,
  seen: [matching.Token],
  first: Int,
  stretch: [Code],
  all: [pattern.Match],
) {
  require searcher.is_for(catalog.codes), catalog.dictionary.scheme().encodes(seen, first, stretch)
  require searcher.are_true(all, stretch)
  require every sample in 0..catalog.codes.size {
    searcher.is_empty(sample) or searcher.are_found(sample, stretch, 0, stretch.size, all)
  }

  claim are_matches(catalog, all, seen, first) and are_all_matches(catalog, all, seen, first)

  prove every found in all {
    matching.is_match(catalog.tokens(found.sample), seen, first + found.start)
  } by {
    codes_decide(catalog, searcher, found.sample, seen, first, stretch, found.start)
  }

  prove every sample in 0..catalog.codes.size {
    every start in first..seen.size {
      if catalog.tokens(sample).size > 0
          and matching.is_match(catalog.tokens(sample), seen, start) {
        pattern.has_match(all, sample, start - first)
      }
    }
  } by {
    codes_decide(catalog, searcher, sample, seen, first, stretch, start - first)
  }
}

// A match either ends in the tokens that were seen before, and was logged then, or is whole in the
// new stretch, since that begins a horizon back.
proof fn carries_over(
  catalog: Catalog,
  all: [pattern.Match],
  first: Int,
  oldest: Log,
  log_before: Log,
  before: Source,
  log: Log,
  now: Source,
) {
  require identical(log.sought, catalog.names), identical(log_before.sought, catalog.names)
  require before.index == now.index, before.tokens.is_prefix_of(now.tokens)
  require first == max(before.tokens.size - catalog.dictionary.horizon, 0)
  require is_complete(log_before, before),
    has_gained(log_before, oldest, before),
    has_gained(log, log_before, now)
  require are_all_matches(catalog, all, now.tokens, first),
    are_logged(catalog, all, first, before.tokens.size, now.index, log)
  claim is_complete(log, now) and has_gained(log, oldest, now)

  prove every sample in 0..catalog.codes.size {
    every start in 0..now.tokens.size {
      if catalog.tokens(sample).size > 0
          and matching.is_match(catalog.tokens(sample), now.tokens, start) {
        matches.has_entry(log.entries(sample), now.index, start)
      }
    }
  } by {
    end = start + catalog.tokens(sample).size
    if end <= before.tokens.size {
      matching.match_is_local(catalog.tokens(sample), now.tokens, start)
    }
  }
}
