// samplefind --keywords FILE SAMPLE... --in SOURCE...
//
// Reads the files, has src/tracing.stet trace the samples, and prints the verdicts.
import cli
import cores
import io
import system
import ./dictionary { Dictionary, Language }
import ./document { Document }
import ./encoder { Encoder }
import ./keywords { Keywords }
import ./lexer { Lexicon, Mark, Syntax }
import ./markdown
import ./report
import ./tracing

// Traces documentation samples to their source, whatever their variables have been renamed to:
// samplefind --keywords FILE SAMPLE... --in SOURCE...
data Options {
  keywords: cli.File,                     // the words that can't be renamed
  comment: List<Mark>,                    // ignore from MARK to the end of the line
  block_comment: List<(Mark, Mark)>,      // ignore from OPEN to CLOSE
  quotes: Quotes = lexer.default_quotes,  // the characters that open and close a string
  lang: List<Text>,                       // in Markdown, only check the blocks marked LANG
  show: Count?,                           // list at most N matches for each sample
  operands: List<Operand>,
}

type Quotes = Text where it.is_ascii(), "has to be ASCII"
type Count = Int where it >= 1, "has to be at least 1"

// With a word between the samples and the sources, a shell's wildcards work for both.
type Operand =
  | file(cli.File)  // a sample or a Markdown manual, or after --in, a source
  | sources_follow  // the files after this are the sources

Options is cli.Cli {
  keywords as "-k --keywords FILE",
  comment as "-c --comment MARK",
  block_comment as "-b --block-comment OPEN CLOSE",
  quotes as "--quotes CHARS",
  lang as "-l --lang LANG",
  show as "--show N"
}

Operand is cli.Cli { file as "FILE", sources_follow as "--in" }

data Files { samples: List<cli.File> = [], sources: List<cli.File> = [] }

type Refusal = no_files | no_samples | sample_is_source(Text)

fn Files.new(operands: [Operand]) -> Files {
  var files = Files {}, in_sources = false
  for operand in operands {
    match operand {
      :file(file) => if in_sources { files.sources.push(file) } else { files.samples.push(file) }
      :sources_follow => in_sources = true
    }
  }

  if files.samples.is_empty() or files.sources.is_empty() { fail Refusal.no_files }
  files
}

// A sample that's also a source would match itself, and so would never be out of date.
fn refuse_overlap(files: Files) {
  var samples = Set<(Int, Int)>()
  for file in files.samples {
    if io.stat(file.path()) is some(stat) { samples.add((stat.device, stat.inode)) }
  }

  for file in files.sources {
    if io.stat(file.path()) is some(stat) and samples.has((stat.device, stat.inode)) {
      fail Refusal.sample_is_source(file.text())
    }
  }
}

fn read_language(options: Options) -> Language {
  syntax = Syntax {
    line_comments: options.comment,
    block_comments: options.block_comment,
    quotes: options.quotes,
  }

  Language { lexicon: Lexicon(syntax), keywords: Keywords.parse(io.read(options.keywords.path())) }
}

data Excerpt { file: Text, first_line: Size, text: List<u8> }

// Each code block of a manual is a sample, and any other file is one as a whole.
fn read_samples(files: [cli.File], langs: [Text]) -> List<Excerpt> {
  var samples = List<Excerpt>()
  for file in files {
    text = io.read(file.path())
    if not markdown.is_manual(file.text()) {
      samples.push(Excerpt { file: file.text(), first_line: 1, text })
      continue
    }

    for block in markdown.code_blocks(text) {
      if langs.is_empty() or langs.any(lang => lang.equals_no_case_ascii(block.language)) {
        samples.push(Excerpt { file: file.text(), first_line: block.first_line, text: block.text })
      }
    }
  }

  // Otherwise a mistyped --lang would pass, with nothing checked.
  if samples.is_empty() { fail Refusal.no_samples }
  samples
}

fn read_sources(files: [cli.File], dictionary: Dictionary) -> List<Document> {
  var sources = List<Document>()
  batches = cores.map(files.chunks(files.size.ceil_div(256)).list(), batch => {
    var encoder = Encoder(dictionary)
    batch.map(file => Document(file.text(), io.read(file.path()), dictionary, edit encoder))
  })

  for batch in take batches { sources.append(batch) }
  sources
}

// Returns the exit code. Any file that can't be read fails the run before there's a verdict, since
// it might have held a sample's match.
fn run(options: Options) -> u8 {
  files = Files(options.operands)
  refuse_overlap(files)
  language = read_language(options)
  excerpts = read_samples(files.samples, options.lang)
  dictionary = Dictionary(excerpts.map(each => each.text[..]), language)
  var encoder = Encoder(dictionary)
  samples =
    excerpts.map(each => Document(each.file, each.text, dictionary, edit encoder, each.first_line))
  sources = read_sources(files.sources, dictionary)
  verdicts = tracing.trace_samples(samples, sources, language)
  io.with_stdout(add => {
    for i, verdict in verdicts {
      add(report.describe(samples[i], verdict, sources, options.show))
    }

    add(report.summarize(verdicts))
  }) catch e {
    return complain(3, "the report is incomplete: {e}")
  }

  if verdicts.any(verdict => verdict.needs_attention()) { 1 } else { 0 }
}

fn Refusal.message(self) -> Text {
  match self {
    :no_files => "expected SAMPLE... --in SOURCE..."
    :no_samples => "the manuals have no code blocks to check"
    :sample_is_source(file) => "{file} is both a sample and a source, so it would match itself"
  }
}

fn complain(exit_code: u8, message: Str) -> u8 {
  io.report(exit_code, "samplefind: {system.unquoted_line(message)}")
}

fn main() -> u8 {
  options = cli.read<Options>("samplefind") catch e { return cli.report(e) }
  run(options) catch e {
    match e {
      Refusal(refusal) => complain(2, refusal.message())
      io.Error(error) => complain(2, "{error}")
    }
  }
}
