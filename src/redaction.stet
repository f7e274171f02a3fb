// Replaces the details in subjects and text with placeholders. Each text is then searched again, so
// that whatever is left in it is listed.
import ./choices { Choices }
import ./clean { Message, Part }
import ./cuts { Plan }
import ./findings { Finding, Found, Sighting, Source }
import ./mentions { Replaced }
import ./naming { Naming }
import ./phones
import ./placeholders { Placeholders }
import ./removed { Removed }
import ./search { Search }
import ./spelling { Markup }
import ./spots { Locator }

type Redactor {
  naming: read Naming,
  replaced: read Replaced,
  choices: read Choices,
  search: Search,
  locator: Locator,
  placeholders: Placeholders,
  findings: List<Finding> = [],
}

// The second search sees this for each placeholder, whose own letters and digits are no detail.
const mask = "\u{1}"

// Returns the details that were redacted, along with what a search has to list.
pub fn redact_all(
  edit message: Message,
  tip: [u8],
  removed: Removed,
  naming: Naming,
  replaced: Replaced,
  choices: Choices,
) -> Found {
  // The attachments and the shape are left alone.
  claim clean.same_but_words(old message, message)

  in_tip = placeholders.numbers_in(tip, message.subject, message.body, removed.dropped)
  var redactor = Redactor {
    naming,
    replaced,
    choices,
    search: Search.new(removed.details, choices.terms.keys()),
    locator: Locator.new(removed.details, choices),
    placeholders: Placeholders.new(in_tip),
  }

  redactor.edit_message(edit message)
  var terms = copy redactor.search.found_terms
  terms.add_all(choices.terms.filter(term => redactor.placeholders.numbers.has(term)))
  Found { findings: take redactor.findings, terms }
}

fn Redactor.edit_message(edit self, edit message: Message) {
  claim clean.same_but_words(old message, message)

  if edit message.subject is some(subject) {
    subject = @redacted(subject, :plain, message.body.place, :subject)
  }

  @edit_part(edit message.body)
}

fn Redactor.edit_part(edit self, edit part: Part) {
  claim clean.same_part_but_words(old part, part)

  match edit part.content {
    :text(body) =>
      body.text = @redacted(body.text, spelling.markup_of(body.format), part.place, :body)
    :file(file) => @findings += @search.in_file(file, part.name, part.place)
    :multipart(group) => for edit inner in group.parts { @edit_part(edit inner) }
    :forwarded(message) => @edit_message(edit message)
    :withheld(_) => {}
  }
}

fn Redactor.redacted(edit self, text: Str, markup: Markup, place: Str, source: Source) -> Text {
  before = @search.in_text(text, markup, place, source)
  new_names = @replaced.new_names.get((place, source)) else []
  plan = Plan.new(text, markup, new_names, @naming, edit @locator)
  if plan.cuts.is_empty() {
    @findings += before
    return text
  }

  var stand_ins = Map<Int, Text>(), gone = List<Text>()
  for key, sighting in sightings(text, plan) {
    detail = @locator.detail(key)
    stand_in = placeholders.text(@placeholders.number(detail))
    @findings.push(Finding { place, source, clue: :redacted(detail, stand_in), sighting })
    stand_ins[key] = stand_in
    gone.push(detail)
  }

  after = @search.in_text(plan.applied(text, _ => mask), markup, place, source)
  @findings += still_listed(before, after, gone, @choices)
  plan.applied(text, key => copy stand_ins[key])
}

// Returns where each detail is cut, in order of first appearance.
fn sightings(text: [u8], plan: Plan) -> Map<Int, Sighting> {
  var by_detail = Map<Int, Sighting>(), line = 1, counted = 0
  for cut in plan.cuts {
    line += text[counted..cut.at].count(byte => byte == '\n')
    counted = cut.at
    for key in cut.details {
      edit sighting = by_detail.get_or_insert(key, Sighting {})
      if cut.is_split {
        sighting.is_split = true
      } else if sighting.lines.last() != line {
        sighting.lines.push(line)
      }
    }
  }

  by_detail
}

// Returns what's listed of a text, given the findings before and after the details in `gone` went.
fn still_listed(
  before: [Finding],
  after: [Finding],
  gone: [Text],
  choices: Choices,
) -> List<Finding> {
  // Pasted headers, encoded blocks and most kept details are listed as before.
  as_before = before.filter(finding => {
    detail = finding.clue.detail() else return true
    choices.keeps(detail) and not needs_second_search(detail, gone)
  })

  had = Set.of(before.filter_map(finding => finding.clue.detail().map(detail => "{detail}")))
  kept = as_before.filter_map(finding => finding.clue.detail().map(detail => "{detail}"))
  left = after.filter(finding => {
    detail = finding.clue.detail() else return false

    // What a placeholder leaves of a kept address may be shaped like another.
    is_remnant = finding.clue is :other_address(_)
      and not had.has(detail)
      and kept.any(whole => whole.contains(detail))
    not is_remnant and not kept.has(detail)
  })

  left + as_before
}

// A kept detail may have gone with a longer one, and then only the second search can say where it's
// left. But that can't find one that now has a placeholder in it.
fn needs_second_search(kept: Str, gone: [Text]) -> Bool {
  gone.any(longer => is_inside(kept, longer)) and not gone.any(shorter => is_inside(shorter, kept))
}

fn is_inside(detail: Str, other: Str) -> Bool {
  other.contains(detail) or phones.is_in(detail, other)
}
