const most_letters = 17

// A speech bubble, centered on (x, y), with its tail pointing down.
pub view Bubble(words: Str, x: F64, y: F64, is_fading: Bool) {
  shown = latest_syllables(words)

  // Long words are set smaller, so that neighbors' bubbles don't overlap.
  font_size = min(340.0 / F64(shown.size), 30.0)
  width = 0.6 * font_size * F64(shown.size) + 10.0
  half = width / 2.0 - 3.0

  <g class="bubble" class.fading={is_fading} transform="translate({x.round()} {y.round()})">
    <path d="M{-half} -21H{half}a18 21 0 0 1 0 42H9L-4 35L-7 21H{-half}a18 21 0 0 1 0 -42Z"/>
    <text
      y={font_size * 0.34}
      font-size={font_size}
      textLength={width}
      lengthAdjust="spacingAndGlyphs"
    >
      {shown}
    </text>
  </g>
}

fn latest_syllables(words: Str) -> Str {
  (_, some(rest)) = words.cut('-') else return words
  if words.size <= most_letters { words } else { latest_syllables(rest) }
}

expect latest_syllables("Zee-blee-nee-vee") == "Zee-blee-nee-vee"
expect latest_syllables("Zee-blee-nee-vee-kleee") == "nee-vee-kleee"
