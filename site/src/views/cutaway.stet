// A can, cut open to show its works. It's drawn upright, around its center.
import ../rules/parts { Parts }
import ../rules/voice { Tone }
import ../rules/works { travel }
import ./costume { Face, Headgear, Mouth }

const chamber_top = 4.0
const chamber_bottom = 82.0

pub view Cutaway(parts: Parts, place: Int = 0, tone: Tone? = none, gaze: F64 = 1.0) {
  creature = parts.creature()

  <g class="cutaway creature-{creature.name}" class.sounding={tone is not none}>
    <Headgear creature={creature}/>
    <rect class="tin" x="-58" y="-90" width="116" height="180" rx="5"/>
    <rect class="rim" x="-61" y="-94" width="122" height="8" rx="4"/>
    <Face creature={creature} gaze={gaze}/>
    <path class="shade" d="M46 -85H57V88H46Z"/>
    <g transform="translate(0 -42)">
      <Mouth opening={parts.opening} openness={tone?.openness else 0.0}/>
    </g>
    <rect class="hollow" x="-48" y="-20" width="96" height="104" rx="5"/>
    <Weight parts={parts} place={place}/>
    <Reed length={F64(parts.reed)}/>
    <rect class="rim" x="-61" y="86" width="122" height="8" rx="4"/>
  </g>
}

pub view Portrait(parts: Parts) {
  <svg viewBox="-92 -120 184 218" aria-hidden="true"><Cutaway parts={parts}/></svg>
}

view Weight(parts: Parts, place: Int) {
  height = 8.0 + F64(parts.weight) / 10.0
  top = chamber_top + (chamber_bottom - chamber_top - height) * (1.0 - F64(place) / F64(travel))
  hole = F64(parts.leak) * 0.16

  <polygon
    class="bellows"
    points={pleats(top, 1.0).join(" ") + " " + pleats(top, -1.0).reversed().join(" ")}
  />
  <path class="creases" d={creases(top)}/>
  <path
    class="air"
    d="M-22 {top}Q-20 2 0 -2M22 {top}Q20 2 0 -2M0 {top}V-20"
    stroke-dashoffset={-place / 6000}
  />
  <g class="weight" transform="translate(0 {top.to_fixed(1)})">
    <rect class="lead" x="-44" width="88" height={height} rx="3"/>
    <rect class="gleam" x="-40" y="2" width="80" height="2.5" rx="1"/>
    <rect class="leak" x={24.0 - hole / 2.0} width={hole} height={height}/>
  </g>
}

const pleat_count = 8

fn pleat_y(pleat: Int, bottom: F64) -> F64 { -2.0 + (bottom + 2.0) * F64(pleat) / F64(pleat_count) }

// The corners down one side of the bellows, which hang from the reed's plate to the weight.
fn pleats(bottom: F64, side: F64) -> List<Text> {
  List.filled_by(pleat_count + 1, at => "{side * F64(43 - 8 * (at % 2))},{pleat_y(at, bottom)}")
}

fn creases(bottom: F64) -> Text {
  List.filled_by(pleat_count / 2, at => "M-35 {pleat_y(2 * at + 1, bottom)}H35").join("")
}

view Reed(length: F64) {
  half = 4.0 + length * 0.85

  <path class="plate" d="M-46 -4H{-half}M{half} -4H46"/>
  <g transform="translate({-half} -8)">
    <path class="reed-blur" d="M0 0L{2.0 * half} -8V4Z"/>
    <line class="reed" x2={2.0 * half} y2="-2"/>
    <circle class="rivet" r="3"/>
  </g>
}
