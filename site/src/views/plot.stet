// Draws the observers' tracks across the asteroid's shadow.
import ../picture/frame { Frame, height, width }
import ../picture/scene { Oval, Scene, Span, Trace }
import ./queue { tone_of }

pub view Plot(scene: Scene) {
  <svg
    class="plot"
    viewBox="0 0 {width} {height}"
    role="img"
    aria-label="The observers’ lines across the shadow"
  >
    <defs>
      <radialGradient id="starlight" r="75%">
        <stop offset="0" stop-color="#22366b"/>
        <stop offset="1" stop-color="#0d152d"/>
      </radialGradient>
    </defs>
    <rect width={width} height={height} fill="url(#starlight)"/>
    if scene.oval is some(oval) { <Ellipse oval={oval} class="outline"/> }
    for at, oval in scene.alternatives key at { <Ellipse oval={oval} class="alternative"/> }
    for trace in scene.traces {
      if trace.is_current and scene.expected is some(span) {
        <Segment span={span} y={trace.y} class="expected"/>
      }
      <TraceMarks trace={trace}/>
    }
    <Scale frame={scene.frame}/>
  </svg>
}

view TraceMarks(trace: Trace) {
  <g
    class="trace {tone_of(trace.report.decision)}"
    class.current={trace.is_current}
    class.flagged={trace.crossing is not none}
    class.miss={trace.report.is_miss()}
    data-report={trace.id}
  >
    <Segment span={Span { from: 0.0, to: width }} y={trace.y} class="track"/>
    if trace.crossing is some(span) { <Segment span={span} y={trace.y} class="crossing"/> }
    if trace.as_reported is some(span) { <Segment span={span} y={trace.y} class="as-reported"/> }
    if trace.line is some(span) {
      for side, x in [span.from, span.to] key side {
        <Segment
          span={Span { from: x - trace.margin, to: x + trace.margin }}
          y={trace.y}
          class="margin"
        />
        <circle class="end" cx={x} cy={trace.y} r="4"/>
      }
      <Segment span={span} y={trace.y} class="chord"/>
    }
    if trace.has_label {
      <text x="12" y={trace.label_y() - 6.0}>
        "{trace.report.seen.observer}{trace.arrow()}"
        if trace.crossing is not none {
          " · crossed miss"
        } else if trace.report.is_miss() {
          " · miss"
        }
      </text>
    }
  </g>
}

view Segment(span: Span, y: F64, ...line) {<line x1={span.from} x2={span.to} y1={y} y2={y} .../>}

view Ellipse(oval: Oval, ...ellipse) {
  <ellipse
    cx={oval.x}
    cy={oval.y}
    rx={oval.long_radius}
    ry={oval.short_radius}
    transform="rotate({oval.turn} {oval.x} {oval.y})"
    ...
  />
}

view Scale(frame: Frame) {
  live bar = Span { from: width - 20.0 - frame.bar_length() * frame.scale, to: width - 20.0 }

  <g class="scale">
    <text x={@bar.to} y="26">"north ↑ · later →"</text>
    <Segment span={@bar} y={height - 14.0} class="bar"/>
    <text class="bar-length" x={@bar.to} y={height - 22.0}>
      "{frame.bar_length().round_to(9)} km"
    </text>
  </g>
}
