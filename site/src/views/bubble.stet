// A speech bubble, centered on (x, y), with its tail pointing down.
pub view Bubble(words: Str, x: F64, y: F64, is_fading: Bool) {
  // Long words are set smaller, so that neighbors' bubbles don't overlap.
  font_size = min(340.0 / F64(words.size), 30.0)
  half = 0.31 * font_size * F64(words.size) + 16.0

  <g class="bubble" class.fading={is_fading} transform="translate({x} {y})">
    <path d="M{18.0 - half} -21H{half - 18.0}a18 21 0 0 1 0 42H9L-4 35L-7 21H{18.0 - half}a18 21 0 0 1 0 -42Z"/>
    <text y={font_size * 0.34} font-size={font_size}>{words}</text>
  </g>
}
