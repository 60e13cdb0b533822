// Text for the tests that draw their input, since random characters seldom hit the awkward ones.

// Each of the picks stands for one of the pieces.
pub fn spelled(picks: [u8], pieces: [Text]) -> Text {
  picks.map(it => copy pieces[Int(it) % pieces.size]).join("")
}
