// What the bytes of a new message have to be. This is only for claims, and is never built.
import codec
import ./clean { Multipart, Part }
import ./header { Field, is_field, says, values }

// One way to read some bytes as a part: its fields, and what follows the blank line.
pub spec data Layout { fields: List<Field>, inside: Inside }

pub spec type Inside = encoded(List<u8>) | parts(Text, List<Layout>) | message(Layout)

// The syntax of RFC 2045 and 2046, with nothing before, between or after the parts.
pub spec fn bytes_of(layout: Layout) -> [u8] {
  match layout.inside {
    :encoded(body) => header_bytes(layout.fields) + body
    :message(inner) => header_bytes(layout.fields) + bytes_of(inner)
    :parts(boundary, parts) => header_bytes(layout.fields)
      + parts.flat_map(part => delimited(bytes_of(part), boundary))
      + "--{boundary}--\r\n".bytes
  }
}

pub spec fn header_bytes(fields: [Field]) -> [u8] {
  opaque
  fields.flat_map(field => field.bytes) + "\r\n".bytes
}

pub spec fn delimited(part: [u8], boundary: Str) -> [u8] {
  "--{boundary}\r\n".bytes + part + "\r\n".bytes
}

// Whether `layout` has the same parts as `part`, and keeps rules 1 to 3 of NOTES.md at every depth.
// It says nothing about the words of a text or a notice.
pub spec fn renders(layout: Layout, part: Part, old_boundaries: Set<Text>) -> Bool {
  are_approved(layout.fields) and match part.content {
    :text(_) | :withheld(_) => is_text(layout)
    :file(file) => is_file(layout, file.contents)
    :forwarded(message) => says(layout.fields, :content_type, "message/rfc822")
      and layout.inside is :message(inner)
      and renders(inner, message.body, old_boundaries)
    :multipart(group) => is_multipart(layout, group, old_boundaries)
  }
}

pub spec fn is_multipart(layout: Layout, group: Multipart, old_boundaries: Set<Text>) -> Bool {
  layout.inside is :parts(boundary, parts)
    and boundary.starts_with("=_")
    and not old_boundaries.has(boundary)
    and declares(layout.fields, group.kind.media_type, boundary)
    and parts.size == group.parts.size
    and every at in 0..group.parts.size { renders(parts[at], group.parts[at], old_boundaries) }
}

pub spec fn are_approved(fields: [Field]) -> Bool {
  every field in fields { is_field(field.bytes, field.name, field.value) }
}

// Each boundary begins with "=_". So a body without it can't end its part early, and pass its other
// lines off as a header.
pub spec fn is_text(layout: Layout) -> Bool {
  says(layout.fields, :content_transfer_encoding, "quoted-printable")
    and layout.inside is :encoded(body)
    and not body.contains("=_")
}

pub spec fn is_file(layout: Layout, contents: [u8]) -> Bool {
  says(layout.fields, :content_transfer_encoding, "base64")
    and layout.inside is :encoded(body)
    and not body.contains("=_")
    and codec.base64_decoded_across_spaces(body) == some(contents)
}

pub spec fn declares(fields: [Field], media_type: Str, boundary: Str) -> Bool {
  values(fields, :content_type) is [value]
    and value.starts_with(" {media_type}; boundary=\"{boundary}\"")
}
