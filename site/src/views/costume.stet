// What makes a can look like its creature. These are drawn around the can's center.
import ../rules/parts { Creature, Opening }

// Ears, horns and feelers, which go behind the tin. Each is drawn once, and then mirrored.
pub view Headgear(creature: Creature) {
  for side in [1, -1] {
    <g transform="scale({side} 1)">
      match creature {
        :cow => {
          <path class="horn" d="M22 -88Q40 -94 38 -116Q58 -102 46 -86Z"/>
          <path class="marking inked" d="M54 -80Q76 -92 88 -72Q72 -56 54 -64Z"/>
          <path class="blush" d="M58 -75Q72 -81 79 -72Q69 -65 58 -69Z"/>
        }
        :lamb => {
          <path class="marking inked" d="M54 -80Q84 -78 86 -46Q62 -46 54 -64Z"/>
          <path class="blush" d="M59 -72Q75 -70 78 -54Q65 -56 59 -66Z"/>
        }
        :visitor => {
          <path class="feeler" d="M20 -90Q22 -106 38 -108"/>
          <circle class="lamp" cx="42" cy="-108" r="7"/>
        }
      }
    </g>
  }
}

// `gaze` is how far down the can its loose pupils have fallen, from -1 to 1.
pub view Face(creature: Creature, gaze: F64) {
  match creature {
    :cow => {
      <path class="marking" d="M-57 -88H-10Q-4 -70 -18 -60Q-40 -46 -57 -58Z"/>
      <path class="marking" d="M57 -54Q40 -52 42 -36Q44 -20 57 -8Z"/>
      <path class="marking" d="M-57 20Q-30 40 -57 66Z"/>
      <rect class="blush inked" x="-36" y="-60" width="72" height="36" rx="18"/>
      <path class="ink" d="M-27 -47a2.5 3.5 0 1 0 .1 0M27 -47a2.5 3.5 0 1 0 .1 0"/>
    }
    :lamb => {
      <rect class="marking" x="-37" y="-88" width="74" height="64" rx="30"/>
      <ellipse class="blush" cy="-42" rx="25" ry="16"/>
      for x in [-44, 44, -24, 24, 0] {
        <circle class="wool" cx={x} cy={x.abs() / 8 - 96} r="14"/>
      }
    }
    :visitor => {
      <ellipse class="marking" cy="-42" rx="31" ry="17"/>
      <Eye x={0.0} y={-73.0} gaze={gaze}/>
    }
  }

  spread = if creature == :visitor { 25.0 } else { 19.0 }

  <Eye x={-spread} y={-70.0} gaze={gaze}/>
  <Eye x={spread} y={-70.0} gaze={gaze}/>
}

view Eye(x: F64, y: F64, gaze: F64) {
  <circle class="eye" cx={x} cy={y} r="8.5"/>
  <circle class="ink" cx={x} cy={y + 3.0 * gaze} r="4.2"/>
}

// Half the width, half the height and the corner's radius.
table outline(opening: Opening) -> (F64, F64, F64) {
  :round => (8.0, 8.0, 8.0)
  :oval  => (8.5, 12.0, 12.0)
  :wide  => (16.0, 12.0, 16.0)
  :slot  => (16.0, 6.0, 3.0)
  :slit  => (18.0, 2.6, 2.6)
}

pub view Mouth(opening: Opening, openness: F64) {
  (width, height, radius) = outline(opening)

  <rect
    class="mouth"
    data-opening={opening.name}
    x={-width}
    y={-height}
    width={2.0 * width}
    height={2.0 * height}
    rx={radius}
    transform="scale({0.8 + 0.3 * openness} {0.7 + 0.5 * openness})"
  />
}
