import ./reader
import ./tracing

// Returns each spot as the text spells it, and then its details.
fn spots(text: Str, choices: Choices = Choices {}) -> List<Text> {
  removed = reader.read("From: Jane Doe <jd@acme.example>\nX-IP: 2001:db8::7\n\n").1
  var locator = Locator.new(removed.details, choices)
  found = locator.spots_in(tracing.readings(Traced.of(text)))
  found.map(spot => {
    details = spot.details.map(key => locator.detail(key)).join(", ")
    "{spot.span.within(text)}: {details}"
  })
}

expect spots("JANE  DOE, Janet, xjd@acme.example 2001:DB8:0::7 ::1 id-1@scrubbed.invalid")
  == ["JANE  DOE: jane doe", "xjd@acme.example: xjd@acme.example", "2001:DB8:0::7: 2001:db8::7"]

expect spots("j%64@acme.example")
  == ["j%64@acme.example: jd@acme.example", "j%64@acme.example: j%64@acme.example"]

expect spots("=?utf-8?B?SmFuZSBEb2UgPGFAYj4=?=")
  == ["=?utf-8?B?SmFuZSBEb2UgPGFAYj4=?=: jane doe, a@b"]

expect spots("Jane Doe Inc", Choices { terms: Set.of(["doe inc"]) })
  == ["Jane Doe: jane doe", "Doe Inc: doe inc"]

test "a kept detail has no spot, but one that's inside it has" {
  kept: Set<Text> = Set.of(["jane doe", "jane", "2001:db8::7", "xjd@acme.example"])
  expect spots("Jane Doe 2001:db8::7 xjd@acme.example", Choices { kept })
    == ["Doe: doe", "jd@acme.example: jd@acme.example"]
}
