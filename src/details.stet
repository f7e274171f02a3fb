// What was removed with the headers, to be searched for in the text.
import addr { Addr }
import extra/mime
import ./addresses
import ./ips
import ./names
import ./spelling

pub table Kind | label: Str {
  address      | "an address"
  ip           | "an IP address"
  name         | "a name"
  file_name    | "a file name"
  id           | "an ID"
  location     | "a location"
}

// Where a detail was first seen: a field of the header of the part at `place`.
pub data Origin { kind: Kind, field: Text, place: Text }

// The keys are folded by `spelling`. Each of `ips` has one too, in its standard spelling.
pub type Details {
  pub readonly origins: Map<Text, Origin> = Map(),
  pub readonly ips: Set<Addr> = Set(),
}

const mailbox_fields: List<Text> = [
  "From", "Sender", "Reply-To", "To", "Cc", "Bcc",
  "Resent-From", "Resent-Sender", "Resent-To", "Resent-Cc", "Resent-Bcc",
  "Return-Path", "Delivered-To",
]

const id_fields: List<Text> = ["Message-ID", "In-Reply-To", "References", "Content-ID"]

const shown_name_bytes = 78

pub fn Details.new() -> Details { Details {} }

pub fn Details.addresses(self) -> List<Text> {
  @origins.keys().filter(detail => @origins[detail].kind is :address)
}

pub fn Details.add_header(edit self, headers: mime.Headers, place: Str) {
  // These come first, since they say the most about whose address it is.
  for field in mailbox_fields {
    for value in headers.get_all(field) { @add_mailboxes(value, field, place) }
  }

  for field in headers.fields() {
    if field.name.equals_no_case_ascii("subject") { continue }

    // Each address keeps a copy of the name, so a huge one is shortened.
    name = field.name.first_bytes(shown_name_bytes)
    for reading in spelling.readings(mime.decode_header_text(field.unfolded_value())) {
      for address in addresses.in_field(reading) {
        @add(address, Origin { kind: :address, field: name, place })
      }

      @add_ips(reading, name, place)
    }
  }

  // An ID with an @ names a host, even if it isn't shaped like an address.
  for field in id_fields {
    for id in mime.parse_message_ids(headers.get(field) else []) {
      if id.has('@') { @add(id, Origin { kind: :id, field, place }) }
    }
  }
}

pub fn Details.add_location(edit self, location: Str, place: Str) {
  @add(location, Origin { kind: :location, field: "Content-Location", place })
  @add_ips(location, "Content-Location", place)  // The field may be folded inside one.
}

pub fn Details.add_file_name(edit self, name: Str, place: Str) {
  field = "Content-Type or Content-Disposition"
  @add(name, Origin { kind: :file_name, field, place })
  @add_ips(name, field, place)  // The field may give a long name in pieces.
}

fn Details.add_ips(edit self, text: Str, field: Str, place: Str) {
  for found in ips.matches(text, :field) {
    @ips.add(found.value)
    @add("{found.value}", Origin { kind: :ip, field, place })
  }
}

fn Details.add_mailboxes(edit self, value: [u8], field: Str, place: Str) {
  // Without its ">", the last mailbox would be left out.
  mailboxes = mime.parse_mailboxes_strict(value) catch _ {
    mime.parse_mailboxes_lossy(concat([value, ">"]))
  }

  is_sender = field == "From" and place == "1"
  origin = Origin { kind: :name, field, place }
  for mailbox in mailboxes {
    if mailbox.address.has('@') {
      @add(mailbox.address, Origin { kind: :address, field, place })
    }

    @add_name(names.shown(mailbox, is_sender), origin, is_sender)
  }

  for name in names.in_comments(mime.decode_header_text(value)) {
    @add_name(name, origin, is_sender)
  }
}

fn Details.add_name(edit self, name: Str, origin: Origin, is_sender: Bool) {
  for form in names.whole(name) { @add(form, origin) }

  // Whoever sent the tip itself may have signed it with just one of their names.
  if is_sender {
    for word in names.words(name) { @add(word, origin) }
  }
}

fn Details.add(edit self, text: Str, origin: Origin) {
  detail = spelling.folded(text)
  if not detail.is_empty() { _ = @origins.get_or_insert(detail, origin) }
}

test "details are gathered from every field but the subject" {
  header = """
    Received: by mx for <desk@paper.example>; from JANE@acme.example
    From: =?utf-8?Q?Do=C3=A9=2C_Jane?= <jane@acme.example>
    Cc: Al Roe <"al r"@acme.example>, root
    X-Note: =?utf-8?B?eEB5LmV4YW1wbGU=?=
    Subject: kept@acme.example
    """
  var details = Details.new()
  details.add_header(mime.Headers.parse(header), "1")
  expect details.origins.map((detail, origin) => "{origin.field}: {detail}") == [
    "From: jane@acme.example",
    "From: doé, jane",
    "From: jane doé",
    "From: doé",
    "From: jane",
    "Cc: \"al r\"@acme.example",
    "Cc: al roe",
    "Received: desk@paper.example",
    "X-Note: x@y.example",
  ]
}
