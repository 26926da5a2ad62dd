// Finds the full matches of the samples that have gaps.
//
// The rolling hash finds each piece as if it were a sample. In a source that has all of a sample's
// pieces, src/ways.stet then tries to bridge the gaps from each place of the first.
import ./budget { Budget, TooVague }
import ./catalog { Catalog }
import ./dictionary { Language }
import ./findings { Origin }
import ./packed { Packed }
import ./shortened { Opened, Piece, Shortened }
import ./spotting { Spots, Spotter }
import ./ways { Search }
import ./renaming
import ./splitter

pub type Bridger {
  pub readonly samples: List<Shortened>,
  spare_steps: Int,
  language: read Language,
  max_listed: Int?,
  spotter: Spotter,
}

pub fn Bridger.new(
  catalog: Catalog,
  max_listed: Int?,
  spare_steps: Int = budget.spare_for_matches,
) -> Bridger {
  from catalog

  samples = shortened.all_of(catalog)
  spotter = Spotter(samples.map(sample => sample.pieces[..]))
  Bridger { samples, spare_steps, language: catalog.language(), max_listed, spotter }
}

// A sample's matches. Those that `--show` leaves out may only be counted.
pub data Listing {
  count: Size = 0,
  listed: List<Origin> = [],
  by_renamed: List<Size> = [],  // This counts those listed by how many names they rename.
}

// What one core has found and spent, for each sample.
pub type Collected { listings: List<Listing>, budgets: List<Budget> }

// Searches sources on one core, which has to get them in order.
pub type Collector {
  collected: Collected,
  spots: Spots,
  first_too_vague: Size,  // The run will be refused, so the samples from this one on don't matter.
}

pub fn Collector.new(bridger: Bridger) -> Collector {
  Collector {
    collected: Collected {
      listings: List.filled(bridger.samples.size, Listing {}),
      budgets: List.filled(bridger.samples.size, Budget(bridger.spare_steps)),
    },
    spots: Spots(bridger.spotter),
    first_too_vague: bridger.samples.size,
  }
}

pub fn Collector.finish(take self) -> Collected { take @collected }

pub data File { index: Size, text: [u8], encoded: read Packed }

pub fn Collector.search(edit self, file: File, bridger: Bridger) {
  (encoded, hopeful) = @spots.find(file.encoded, bridger.spotter)
  if hopeful.is_empty() { return }

  var opened = Opened(file.text, encoded, bridger.language.lexicon)
  for i in hopeful {
    if i < @first_too_vague { @search_for(i, file, edit opened, bridger) }
  }
}

fn Collector.search_for(edit self, i: Size, file: File, edit opened: Opened, bridger: Bridger) {
  (sample, patterns) = (bridger.samples[i], bridger.spotter.patterns[i])
  spotted = List.filled_by(sample.pieces.size, k => sample.pieces[k].at(@spots.places[patterns[k]]))
  found = @collected.budgets[i].spend(sample.pieces, file.encoded.size, (free, edit steps) => {
    Search { pieces: spotted, source: opened.source }.ways(free, edit steps)
  }) else {
    @first_too_vague = i
    return
  }

  edit listing = @collected.listings[i]
  for way in found { listing.add(sample, way, file, edit opened, bridger) }
}

fn Listing.add(
  edit self,
  sample: Shortened,
  way: [Size],
  file: File,
  edit opened: Opened,
  bridger: Bridger,
) {
  @count += 1
  if bridger.max_listed is some(limit)
      and @by_renamed.first_items(renamed_count(sample, way, opened) + 1).sum() >= limit {
    return
  }

  there = opened.document.lexemes_along(way, sample.bounds, opened.tokens, bridger.language.lexicon)
  agreement = renaming.agree(sample.lexemes, there, bridger.language.keywords)
  if agreement.size < sample.lexemes.size { panic("a way is a full match") }

  origin =
    Origin.along(way, sample.bounds, agreement, file.index, edit opened.document, opened.tokens)
  renamed = origin.renames.size
  @listed.push(origin)
  @by_renamed.grow_to(renamed + 1, 0)
  @by_renamed[renamed] += 1
}

fn renamed_count(sample: Shortened, way: [Size], opened: Opened) -> Size {
  var count: Size = 0
  for k, piece in sample.pieces {
    for name in piece.names {
      if name.id != piece.start + name.at { continue }
      there = splitter.word_at(opened.document.text, opened.tokens.start(way[k] + name.at))
      count += Int(there != sample.lexemes[name.id].spelling)
    }
  }

  count
}

// The matches of the samples that have gaps, by their indexes, in the order to list them in.
pub data Bridged { by_sample: Map<Size, Listing> = Map() }

pub fn Bridged.count(self, sample: Size) -> Size { @by_sample.get(sample)?.count else 0 }

// Puts each core's listings together. If samples are too vague, this fails with the first.
pub fn Bridger.gather(self, take by_core: List<Collected>) -> Bridged {
  var bridged = Bridged {}
  for i, sample in @samples {
    var all = Listing {}, spent = Budget(@spare_steps)
    for edit collected in by_core {
      all.count += collected.listings[i].count
      all.listed.append(replace(edit collected.listings[i].listed, []))
      spent.add(collected.budgets[i])
    }

    if spent.is_exceeded() { fail TooVague { sample: sample.index } }
    all.listed.sort_by(origin => (origin.renames.size, origin.source))
    all.listed.truncate(@max_listed else all.count)
    bridged.by_sample[sample.index] = all
  }

  bridged
}
