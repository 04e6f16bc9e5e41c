// The round sign that stands for a dance. Each has a shape as well as a color.
import ./dance { Dance }

table glyph(dance: Dance) -> Str {
  :sky_call => "M0-8L7.5 5.5H-7.5Z"
  :bow      => "M-8 5V1A8 8 0 0 1 8 1V5H3.5V1A3.5 3.5 0 0 0-3.5 1V5Z"
  :wing_fan => "M-10-5Q-3-6 0 0Q3-6 10-5Q4 0 0 8Q-4 0-10-5Z"
  :strut    => "M-7 0A3 3 0 0 1-1 0V5A3 3 0 0 1-7 5ZM1-5A3 3 0 0 1 7-5V0A3 3 0 0 1 1 0Z"
}

// This goes inside an <svg>. A guess is drawn hollow, and an empty place as a question mark.
pub view Token(dance: Dance?, is_guess: Bool = false) {
  if dance is some(known) {
    <g class="token dance-{known.name}" class.guess={is_guess} data-dance={known.label}>
      <circle r="13"/>
      <path d={glyph(known)}/>
    </g>
  } else {
    <g class="token unknown" data-dance="?"><circle r="12.5"/><text y="6">"?"</text></g>
  }
}

// A token to put among text.
pub view InlineToken(dance: Dance?, is_guess: Bool = false) {
  <svg class="inline-token" viewBox="-15 -15 30 30" aria-hidden="true">
    <Token dance={dance} is_guess={is_guess}/>
  </svg>
}
