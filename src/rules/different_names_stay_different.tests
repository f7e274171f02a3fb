// Draws attachments whose names end alike. Each whole name has to get a number of its own, and an
// ending may only be replaced where it's clear which file it means.
import ../testing/samples { group, run }

table Folder | text: Str {
  no_folder  | ""
  january    | "Minutes 1/5/"
  february   | "Minutes 2/6/"
  spaced     | "Q1 / "
  year       | "2025\\"
  windows    | "C:\\Users\\jd\\"
}

table Ending | text: Str {
  lower      | "report.pdf"
  upper      | "Report.pdf"
  longer     | "my report.pdf"
  other      | "2027.pdf"
}

// Some programs give just the ending as a second name.
data File { folder: Folder, ending: Ending, has_second_name: Bool }
type Files = List<File> where 1 <= it.size <= 4

fn File.name(self) -> Text { "{@folder.text}{@ending.text}" }

fn File.source(self) -> Text {
  second = if @has_second_name { "; name=\"{@ending.text}\"" } else { "" }
  "Content-Type: application/pdf{second}\n"
    + "Content-Disposition: attachment; filename=\"{@name()}\"\n\nx"
}

fn tip_of(text: Str, files: [File]) -> Text {
  group("mixed", "b", ["\n{text}"] + files.map(file => file.source()))
}

fn new_name(name: Str, files: Files) -> Text {
  earlier = Set.of(files.map(file => file.name())).keys().find_where(known => known == name)
  "attachment-{(earlier else panic("not attached")) + 1}.pdf"
}

test "each whole name has its own number and mentions, and is quoted whole" (files: Files) {
  scrubbed = run(tip_of(files.map(file => file.name()).join(", "), files))
  new_names = files.map(file => new_name(file.name(), files))
  expect scrubbed.texts() == [new_names.join(", ")]
  expect not scrubbed.needs_action

  items = scrubbed.items("Attachments")
  for index, file in files {
    expect items[index] == "Part 1.{index + 2}, {new_names[index]} (was \"{file.name()}\"): 1 byte."
  }
}

test "an ending is replaced just if it can mean only one file, or is one's whole name" (
  files: Files,
  pick: u8,
) {
  ending = files[pick % files.size].ending
  meant = Set.of(files.filter(file => file.ending == ending).map(file => file.name())).keys()
  scrubbed = run(tip_of("First, {ending.text}.", files))
  items = scrubbed.items("Removed details")
  if meant.size == 1 or meant.has(ending.text) {
    name = if meant.size == 1 { meant[0] } else { "{ending.text}" }
    expect scrubbed.texts() == ["First, {new_name(name, files)}."]
    expect items.is_empty()
  } else {
    expect scrubbed.texts() == ["First, {ending.text}."]
    expect items is [item] and item.starts_with("Part 1.1, line 1: \"{ending.text.lower_ascii()}\"")
  }
}

test "an ending in another case is only replaced if no other file could be meant" {
  first = File { folder: :january, ending: :lower, has_second_name: false }
  (second, left) = each(
    (File { ..first, ending: :other }, "attachment-1.pdf"),
    (File { ..first, ending: :upper }, "REPORT.PDF"),
    (File { ..first, folder: :no_folder, ending: :upper }, "REPORT.PDF"),
    (File { ..first, folder: :no_folder }, "attachment-2.pdf"),
  )
  scrubbed = run(tip_of("REPORT.PDF", [first, second]))
  expect scrubbed.texts() == [left]
  expect scrubbed.needs_action == (left == "REPORT.PDF")
}
