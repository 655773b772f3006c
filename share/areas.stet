// The parts of the tunnel that a search has to cover, in the order that the air meets them.
pub table Area | label: Str {
  intake       | "Intake"
  test_section | "Test section"
  diffuser     | "Diffuser"
  fan          | "Fan"
}
