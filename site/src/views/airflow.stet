// A chart of the airflow through one flip, beside a gauge of the airflow right now.
import ../rules/parts { Parts }
import ../rules/trial { Trial, nearest_note, try_flip }
import ../rules/works { ticks_per_second }

const plot_width = 300.0

// The plot has one unit of height for each 1.25 mL/s, up to the most that any flip gives.
const plot_height = 96.0

fn height_of(flow: Int) -> F64 { min(F64(flow) / 1250.0, plot_height) }

pub view Airflow(parts: Parts, flow_now: Int) {
  live flip = try_flip(parts)

  need = parts.starting_flow()

  <figure class="airflow">
    <svg viewBox="-4 -112 344 128" role="img" aria-label="The airflow through one flip">
      <Plot flows={@flip.flows} need={need}/>
      <Gauge flow={flow_now} need={need}/>
      <line class="need" x2="336" y1={-height_of(need)} y2={-height_of(need)}/>

      // The words go above the plot, where no curve can reach them.
      <text y="-102">"Airflow in one flip"</text>
      <text class="need-label" x="314" y="-102">"reed starts at {need / 1000} mL/s"</text>
      <path class="need-key" d="M318 -105.5H336"/>
    </svg>
    <Verdict flip={@flip}/>
  </figure>
}

view Plot(flows: [Int], need: Int) {
  seconds = max(flows.size.ceil_div(ticks_per_second), 3)
  tick_width = plot_width / F64(seconds * ticks_per_second)

  for second in 0..seconds {
    x = F64(second) * plot_width / F64(seconds)
    <line class="grid-line" x1={x} x2={x} y1={-plot_height} y2="10"/>
    <text class="second" x={x + 3.0} y="12">"{second} s"</text>
  }
  <path class="too-weak" d={area(flows, 0, tick_width)}/>
  <path class="enough" d={area(flows, need, tick_width)}/>
  <line class="grid-line" x2={plot_width}/>
}

// The outline of whatever part of the curve is above `floor`.
fn area(flows: [Int], floor: Int, tick_width: F64) -> Text {
  base = -height_of(floor)
  var outline = "M0 {base}"
  for tick, flow in flows {
    outline.add(
      "L{(F64(tick) * tick_width).to_fixed(1)} {(-height_of(max(flow, floor))).to_fixed(1)}"
    )
  }

  "{outline}V{base}Z"
}

expect area([0, 50_000, 10_000], 25_000, 2.0) == "M0 -20L0.0 -20.0L2.0 -40.0L4.0 -20.0V-20Z"

view Gauge(flow: Int, need: Int) {
  <rect class="tube" x="314" y={-plot_height} width="16" height={plot_height}/>
  <rect
    id="gauge"
    class={if flow >= need { "enough" } else { "too-weak" }}
    x="314"
    y={-height_of(flow)}
    width="16"
    height={height_of(flow).to_fixed(0)}
  />
  <text x="322" y="12" text-anchor="middle">"now"</text>
}

view Verdict(flip: Trial) {
  <figcaption>
    if flip.sounding_ticks == 0 {
      <strong>"Not a peep"</strong>
      <small>
        "The air only reaches {(flip.flows.max() else 0) / 1000} mL/s. Add weight, close the leak or shorten the reed."
      </small>
    } else {
      seconds = F64(flip.sounding_ticks) / F64(ticks_per_second)
      <strong>"“{flip.spelling}”"</strong>
      <small>
        "{seconds.to_fixed(1)} s, up to {flip.top_hertz.to_fixed(0)} Hz ({nearest_note(flip.top_hertz)})"
      </small>
    }
  </figcaption>
}
