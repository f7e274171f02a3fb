// Chooses the boundaries of the new message.

// Random characters that are new for each run. They keep its boundaries and IDs apart from those
// of every other message.
pub type Token = Text where it.bytes.all(byte => byte.is_letter() or byte.is_digit())

pub type Boundaries { token: Token, pub readonly originals: Set<Text>, count: Int = 0 }

pub fn Boundaries.new(token: Token, take originals: Set<Text>) -> Boundaries {
  Boundaries { token, originals }
}

// "=_" can't occur in base64 or quoted-printable, so no body has the boundary in it. The last "_"
// keeps one boundary from being the start of another.
pub fn Boundaries.fresh(edit self) -> Text {
  claim result.starts_with("=_") and not @originals.has(result)
  claim identical(@originals, old @originals)

  loop {
    @count += 1
    boundary = "=_{@token}_{@count}_"
    if not @originals.has(boundary) { return boundary }
  }
}

test "each boundary is new, even if the tip guessed the token" {
  var boundaries = Boundaries.new("t", Set.of(["=_t_1_", "=_t_3_"]))
  expect boundaries.fresh() == "=_t_2_"
  expect boundaries.fresh() == "=_t_4_"
}
