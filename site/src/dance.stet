// The four courtship moves. Each bird performs one, and ranks all four.
pub table Dance | label: Str {
  sky_call      | "Sky Call"
  bow           | "Bow"
  wing_fan      | "Wing Fan"
  strut         | "Strut"
}
