// tipscrub TIP --out FILE --review FILE
import cli
import codec
import io
import system
import ./choices { Choices }
import ./scrub { Scrubbed }

// No other code writes or removes a file.
claim never uses files except [io.read, save]

// No file is overwritten, and the only one that's ever removed is one that this run has made.
claim never uses files except [files.read, io.save_new, io.remove]
claim before io.remove(path) { io.save_new(path) returned _ }

// Nothing is saved but what `scrub` made of the tip, and its message only after its review list.
claim before io.save_new(_, contents) {
  any scrub.scrub(tip, _, _) returned scrubbed {
    (any io.read(_) returned read { read == tip })
      and (contents == scrubbed.review.report().bytes
        or (contents == scrubbed.message and has_saved(scrubbed.review.report())))
  }
}

spec fn has_saved(report: Str) -> Bool {
  any io.save_new(_, contents) returned _ { contents == report.bytes }
}

// Removes routing and sender details from an emailed tip, and lists what still needs review.
// Exits with 0 when both files are written, with 1 if the list also has something to act on, and
// with 2 for an error.
data Options {
  tip: cli.File,     // the tip, saved as an .eml file
  out: cli.File,     // the new message, which mustn't exist yet
  review: cli.File,  // the private review list, which mustn't exist yet
  redact: Bool,      // replace the details in subjects and text with placeholders
  term: List<Text>,  // search for this detail too, such as a phone number
  keep: List<Text>,  // accept this detail, as the list quotes it
  drop: List<Text>,  // leave out the part with this number, such as 1.2
  name: List<Text>,  // give an attachment this name, as in 1.2=readings.csv
}

Options is cli.Cli {
  tip as "TIP",
  out as "-o --out FILE",
  review as "-r --review FILE",
  term as "--term TEXT",
  keep as "--keep TEXT",
  drop as "--drop PART",
  name as "--name PART=NAME"
}

fn Options.choices(self) -> Choices {
  var choices = Choices { redacts: @redact, dropped: Set.of(@drop) }
  for text in @keep { choices.keep(text) }
  for text in @term { choices.add_term(text) }
  for text in @name { choices.add_name(text) }
  choices
}

fn save_review(path: Path, report: Str) {
  claim if succeeds { io.save_new returned _ }

  io.save_new(path, report)
}

fn save_message(path: Path, message: [u8]) { io.save_new(path, message) }

fn save(scrubbed: Scrubbed, out: Path, review: Path) {
  // A message is only saved once its review list has been.
  claim before save_message(_, _) { save_review returned _ }

  // Success means that each is at its own path, and that the list hasn't been removed again.
  claim if succeeds {
    io.save_new(out, scrubbed.message) returned _
      and io.save_new(review, scrubbed.review.report()) returned _
      and io.remove never called
  }

  if io.exists(out) { fail io.error(out, :exists) }

  save_review(review, scrubbed.review.report())
  save_message(out, scrubbed.message) catch e {
    // A list with no message would block the next try, or be shared under the message's name.
    if not io.exists(out) or io.is_same_file(out, review) { io.remove(review) }
    fail e
  }
}

fn run(options: Options) -> u8 {
  // The exit code is 0 just if there's nothing to act on.
  claim if succeeds {
    any scrub.scrub(_, _, _) returned made { (result == 0) == not made.review.needs_action() }
  }

  choices = options.choices()
  scrubbed = scrub.scrub(io.read(options.tip.path()), token: codec.hex(Random.bytes(12)), choices)
  save(scrubbed, options.out.path(), options.review.path())

  if scrubbed.review.needs_action() {
    return io.report(
      1,
      "tipscrub: the review list has items to act on before you share the message",
    )
  }

  io.report(0, "tipscrub: read the review list before you share the message")
}

fn main() -> u8 {
  system.private_file_modes()
  options = cli.read<Options>("tipscrub") catch e { return cli.report(e) }
  run(options) catch e { io.report(2, "tipscrub: {e}") }
}
