// samplefind --keywords FILE SAMPLE... --in SOURCE...
//
// Reads the files, has src/tracing.stet trace the samples, and prints the verdicts.
import cli
import cores
import io
import system
import ./budget { TooVague }
import ./catalog { Catalog, Sample }
import ./dictionary { Language }
import ./gaps { GapMark }
import ./keywords { Keywords }
import ./lexer { Lexicon, LongString, Mark, Syntax }
import ./report { Report }
import ./scopes { Scopes }
import ./sources { FileId, SampleIsSource }
import ./tracing { Traced }
import ./encoding
import ./markdown

// Traces documentation samples to their source, whatever their variables have been renamed to:
// samplefind --keywords FILE SAMPLE... --in SOURCE...
data Options {
  keywords: List<cli.File>,           // the words that can't be renamed (required)
  comment: List<Mark>,                // ignore from MARK to the end of the line
  block_comment: List<(Mark, Mark)>,  // ignore from OPEN to CLOSE
  quotes: List<Quotes>,               // the characters that quote a string, in place of "'`
  long_string: List<(Mark, Mark)>,    // a string that may have several lines
  raw_string: List<(Mark, Mark)>,     // the same, where a backslash escapes nothing
  gap: List<GapMark>,                 // in a sample, MARK stands for code that's left out
  lang: List<Text>,                   // in Markdown, only check the blocks marked LANG
  show: Count?,                       // list at most N matches for each sample
  operands: List<Operand>,
}

type Quotes = Text where it.is_ascii() and not it.has_controls(), "has to be printable ASCII"
type Count = Int where it >= 1, "has to be at least 1"

// With a word between the samples and the sources, a shell's wildcards work for both.
type Operand =
  | file(cli.File)  // a sample or a Markdown manual, or after --in, a source
  | sources_follow  // the files after this are the sources

Options is cli.Cli {
  keywords as "-k --keywords FILE",
  comment as "-c --comment MARK",
  block_comment as "-b --block-comment OPEN CLOSE",
  quotes as "--quotes CHARS",
  long_string as "--long-string OPEN CLOSE",
  raw_string as "--raw-string OPEN CLOSE",
  gap as "--gap MARK",
  lang as "-l --lang LANG",
  show as "--show N"
}

Operand is cli.Cli { file as "FILE", sources_follow as "--in" }

data Files { samples: List<cli.File> = [], sources: List<cli.File> = [] }

type Refusal = no_files | no_samples | too_vague(file: Text, line: Size)

fn Files.new(operands: [Operand]) -> Files {
  var files = Files {}, in_sources = false
  for operand in operands {
    match operand {
      :file(file) => if in_sources { files.sources.push(file) } else { files.samples.push(file) }
      :sources_follow => in_sources = true
    }
  }

  if files.samples.is_empty() or files.sources.is_empty() { fail Refusal.no_files }
  files
}

fn sample_ids(files: Files) -> Set<FileId> {
  stats = files.samples.filter_map(file => io.stat(file.path()))
  ids = Set.of(stats.map(stat => (stat.device, stat.inode)))

  // Reading a pipe may wait forever, so then this can't be left until the sources are read.
  if stats.any(stat => stat.kind is not :file) { sources.refuse_samples(files.sources, ids) }
  ids
}

fn read_file(file: cli.File) -> List<u8> { encoding.to_utf8(io.read(file.path())) }

fn read_language(options: Options) -> Language {
  syntax = Syntax {
    line_comments: options.comment,
    block_comments: options.block_comment,
    quotes: if options.quotes.is_empty() { lexer.default_quotes } else { options.quotes.join("") },
    long_strings: options.long_string.map(((open, close)) => LongString {
      open,
      close,
      has_escapes: true,
    }) + options.raw_string.map(((open, close)) => LongString { open, close, has_escapes: false }),
  }

  // A file's last word may have no line break after it.
  list = options.keywords.map(file => read_file(file)).join(['\n'])
  Language { lexicon: Lexicon(syntax), keywords: Keywords.parse(list) }
}

fn read_samples(files: [cli.File], langs: [Text]) -> List<Sample> {
  var samples = List<Sample>(), unused = Set.of(langs)
  for (more, used) in take cores.map(
    files,
    file => samples_in(file.text(), read_file(file), langs),
  ) {
    samples.append(more)
    unused.retain(lang => not used.has(lang))
  }

  for lang in unused {
    Log.line("samplefind: warning: no code block is marked \"{system.unquoted_line(lang)}\"")
  }

  // Otherwise a mistyped --lang would pass, with nothing checked.
  if samples.is_empty() { fail Refusal.no_samples }
  samples
}

// Each code block of a manual is a sample, and any other file is one as a whole. This also
// returns those of `langs` that a block is marked with.
fn samples_in(file: Str, take text: List<u8>, langs: [Text]) -> (List<Sample>, Set<Text>) {
  dialect = markdown.dialect_of(file) else return ([Sample { file, first_line: 1, text }], Set())

  var samples = List<Sample>(), used = Set<Text>()
  for block in take markdown.code_blocks(text, dialect) {
    matching = langs.filter(lang => lang.equals_no_case_ascii(block.language))
    used.extend(matching)
    if langs.is_empty() or not matching.is_empty() {
      samples.push(Sample {
        file,
        first_line: block.first_line,
        text: take block.text,
        path: block.path,
      })
    }
  }

  (samples, used)
}

fn find_scopes(samples: [Sample], files: [cli.File]) -> Scopes {
  found = Scopes(samples.filter_map(sample => sample.path), files.map(file => file.text()))
  for sample in samples {
    if sample.path is some(path) and found.named_by(path).is_empty() {
      message =
        report.printable("{sample.file}:{sample.first_line}: from=\"{path}\" names no source")
      Log.line("samplefind: warning: {system.unquoted_line(message)}")
    }
  }

  found
}

// Returns the exit code.
fn run(options: Options) -> u8 {
  files = Files(options.operands)
  ids = sample_ids(files)
  (catalog, traced) = read_and_trace(options, files, ids) catch e {
    // This mistake is reported before any other, though it's only looked for as files are read.
    sources.refuse_samples(files.sources, ids)
    fail e
  }

  names = files.sources.map(file => report.printable(file.text()))
  print(Report {
    catalog,
    verdicts: traced.verdicts,
    matches: traced.matches,
    bridged: traced.bridged,
    sources: names,
    max_matches: options.show,
  }) catch e {
    // A reader that has gone, as `head` does, ends the tool quietly, as it would a C program.
    return if e.reason is :closed { 141 } else { complain(3, "the report is incomplete: {e}") }
  }

  if traced.verdicts.any(verdict => verdict.needs_attention()) { 1 } else { 0 }
}

fn read_and_trace(options: Options, files: Files, ids: Set<FileId>) -> (Catalog, Traced) {
  language = read_language(options)
  var samples = read_samples(files.samples, options.lang)
  if not options.gap.is_empty() {
    for edit sample in samples {
      blanked = gaps.blank_out(sample.text, options.gap, language.lexicon)
      (sample.text, sample.gaps) = (blanked.text, blanked.gaps)
    }
  }

  scopes = find_scopes(samples, files.sources)
  catalog = Catalog(samples, language)
  traced = tracing.trace(catalog, files.sources, scopes, ids, options.show) catch TooVague(vague) {
    sample = catalog.samples[vague.sample]
    fail Refusal.too_vague(report.printable(sample.file), sample.first_line)
  }

  (catalog, traced)
}

fn print(whole: Report) {
  _ = cores.fold(
    whole.sections(),
    :in_order,
    (),
    ((start, end)) => whole.describe(start, end),
    (edit _, take text) => io.write_stdout(text),
  )

  io.write_stdout(report.summarize(whole.verdicts))
}

fn Refusal.message(self) -> Text {
  match self {
    :no_files => "expected SAMPLE... --in SOURCE..."
    :no_samples => "the manuals have no code blocks to check"
    :too_vague(file, line) =>
      "{file}:{line}: this sample's pieces are too many and too vague to be decided"
  }
}

fn complain(exit_code: u8, message: Str) -> u8 {
  io.report(exit_code, "samplefind: {system.unquoted_line(message)}")
}

fn main() -> u8 {
  options = cli.read<Options>("samplefind") catch e { return cli.report(e) }
  if options.keywords.is_empty() {
    return cli.report(cli.invalid("samplefind", "--keywords is needed"))
  }

  run(options) catch e {
    match e {
      Refusal(refusal) => complain(2, refusal.message())
      SampleIsSource(both) =>
        complain(2, "{both.file} is both a sample and a source, so it would match itself")
      io.Error(error) => complain(2, "{error}")
    }
  }
}
