// Scrubs tips of every shape, and compares what's made of them with a model.
import ./testing/drawn { Node, Transfer, source }
import ./testing/outline { Item }
import ./testing/samples { group, run }

test "the evidence is kept, nothing else is, and each withheld part is listed" (node: Node) {
  scrubbed = run(source(node))
  items = drawn.expected(node)
  expect scrubbed.parts() == items
  expect not scrubbed.message.lower_ascii().contains("secret")
  samples.expect_listed(scrubbed.report, items)
  expect scrubbed.needs_action == items.any(item => needs_action(item))
}

fn needs_action(item: Item) -> Bool {
  item.what is :notice(_) or (item.what is :file(contents) and drawn.begins_like_mail(contents))
}

test "a file that's just the name of a mail field is kept, and needs action" {
  scrubbed = run(source(:file(copy "received:".bytes, :base64)))
  expect scrubbed.parts() is [item] and item.what is :file(_) and needs_action(item)
  expect scrubbed.needs_action
}

fn attached(contents: [u8], transfer: Transfer) -> List<Item> {
  run("Content-Type: a/b\n{drawn.encoded(contents, transfer)}").parts()
}

test "a file that has only a mail header is rewritten as a message" {
  expect attached("Received:\nFrom:", :raw)
    == [Item { place: "1", what: :message }, Item { place: "1.1", what: :text("") }]
}

test "a file is mail only if its header has From and a field that mail gets on its way" {
  field = each("Received", "return-path", "MESSAGE-ID")
  expect attached("From: a\n{field}: b\n\nx", :raw).map(item => item.what) == [:message, :text("x")]

  other = each("From: a\n\nx", "{field}: b\n\nx", "From: a\n\n{field}: b", "\nFrom: a\n{field}: b")
  expect attached(other, :raw).map(item => item.what) == [:file(copy other.bytes)]
}

test "whatever follows a file's mail header, it's scrubbed as it would be alone" (
  rest: List<u8>,
  transfer: Transfer,
) {
  contents = concat(["From: a\nReceived: b\n", rest])
  alone = run(contents).parts().map(item => item.what)
  inside = attached(contents, transfer).map(item => item.what)
  expect inside == [:message] + alone or (inside is [:notice(_)] and inside == alone)
}

test "text that has guessed the new boundary can't add a part or a field" {
  text = "a\n--=_t_1_\nReceived: forged\n\nb\n--=_t_1_--\n"
  expect run(group("mixed", "b", ["\n{text}"])).parts() == [
    Item { place: "1", what: :group("multipart/mixed") },
    Item { place: "1.1", what: :text(text) },
  ]
}

test "nesting is still right when one boundary's number begins another's" {
  var node = Node.text(0)
  for _ in 0..12 { node = :parts(:mixed, node, [:text(1)]) }
  expect run(source(node)).parts() == drawn.expected(node)
}

test "a new message can be scrubbed again, and its boundaries are replaced too" (node: Node) {
  first = run(source(:parts(:mixed, node, []))).message
  second = run(first).message
  expect outline.of(second) == outline.of(first)
  expect first.contains("=_t_1_") and not second.contains("=_t_1_")
}
