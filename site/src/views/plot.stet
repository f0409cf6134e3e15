// Draws the observers' tracks across the asteroid's shadow.
import ../desk
import ../picture/frame { Frame, height, width }
import ../picture/scene { Oval, Scene, Span, Trace }
import ./drag
import ./queue { tone_of }

const whole_width = Span { from: 0.0, to: width }

// During a replay, `sweep` is how far across the picture it has got.
pub view Plot(scene: Scene, sweep: F64?) {
  // Nothing that's done in the picture is saved, or left where Accept would save it.
  claim never uses Storage
  claim desk.try_correction never called

  <svg
    class="plot"
    class.replaying={sweep is not none}
    viewBox="0 0 {width} {height}"
    role="img"
    aria-label="The observers’ lines across the shadow"
    on.pointermove={drag.follow(event, scene.frame.scale * event.width / width)}
    on.pointerup={drag.let_go()}
    on.pointerleave={drag.let_go()}
    on.pointercancel={drag.let_go()}
  >
    <defs>
      <radialGradient id="starlight" r="75%">
        <stop offset="0" stop-color="#22366b"/>
        <stop offset="1" stop-color="#0d152d"/>
      </radialGradient>
    </defs>
    <rect width={width} height={height} fill="url(#starlight)"/>
    if scene.oval is some(oval) { <Ellipse oval={oval} class="outline"/> }
    for at, oval in scene.alternatives key at { <Ellipse oval={oval} class="alternative"/> }
    // The line under review comes last, so that no other covers it.
    for trace in scene.traces.sorted_by(it => it.is_current) {
      if trace.is_current and scene.expected is some(span) {
        <Segment span={span} y={trace.y} class="expected"/>
      }
      <TraceMarks trace={trace} sweep={sweep}/>
    }
    <Scale frame={scene.frame}/>
    if scene.traces.first_where(it => it.is_current) is some(current) {
      for trace in scene.traces {
        if trace.is_current { continue }
        <Target
          span={whole_width}
          heights={scene.strip_of(trace)}
          class="pick"
          data-report={trace.id}
          on.click={desk.choose(trace.id)}
        />
      }
      if current.line is some(span) {
        <Target
          span={span}
          heights={Span.around(current.y)}
          class="handle"
          on.pointerdown={drag.take_hold(event)}
          on.pointermove={}
        />
      }
    }
  </svg>
}

view TraceMarks(trace: Trace, sweep: F64?) {
  live shown_to = sweep else F64.max_value()

  <g
    class="trace {tone_of(trace.report.decision)}"
    class.current={trace.is_current}
    class.flagged={trace.crossing is not none}
    class.miss={trace.report.is_miss()}
    data-report={trace.id}
  >
    <Segment span={whole_width} y={trace.y} class="track"/>
    if trace.crossing is some(span) { <Segment span={span} y={trace.y} class="crossing"/> }
    if trace.as_reported is some(span) { <Segment span={span} y={trace.y} class="as-reported"/> }
    if trace.line is some(span) and span.from <= @shown_to {
      for side, x in [span.from, span.to] key side {
        if x > @shown_to { continue }
        <Segment
          span={Span { from: x - trace.margin, to: x + trace.margin }}
          y={trace.y}
          class="margin"
        />
        <circle class="end" cx={x} cy={trace.y} r="4"/>
      }
      <Segment span={Span { ..span, to: min(span.to, @shown_to) }} y={trace.y} class="chord"/>
    }
    if sweep is some(x) and trace.sees_star_at(x) {
      <circle class="star" cx={x} cy={trace.y} r="4"/>
    }
    if trace.has_label {
      <text x="12" y={trace.label_y() - 6.0}>
        "{trace.report.seen.observer}{trace.arrow()}"
        if trace.crossing is not none {
          " · crossed miss"
        } else if trace.report.is_miss() {
          " · miss"
        }
      </text>
    }
  </g>
}

view Segment(span: Span, y: F64, ...line) {<line x1={span.from} x2={span.to} y1={y} y2={y} .../>}

// An unseen strip round a segment, which is easier to hit than the segment is. The queue and the
// correction field do the same jobs for a keyboard.
view Target(span: Span, heights: Span, ...rect) {
  <rect
    role="presentation"
    x={span.from - 8.0}
    y={heights.from}
    width={span.to - span.from + 16.0}
    height={heights.to - heights.from}
    ...
  />
}

view Ellipse(oval: Oval, ...ellipse) {
  <ellipse
    cx={oval.x}
    cy={oval.y}
    rx={oval.long_radius}
    ry={oval.short_radius}
    transform="rotate({oval.turn} {oval.x} {oval.y})"
    ...
  />
}

view Scale(frame: Frame) {
  live bar = Span { from: width / 2.0, to: width / 2.0 + frame.bar_length() * frame.scale }

  <g class="scale">
    <text x={width - 20.0} y="30">"north ↑ · later →"</text>
    <Segment span={@bar} y={height - 14.0} class="bar"/>
    <text class="bar-length" x={@bar.to} y={height - 22.0}>
      "{frame.bar_length().round_to(9)} km"
    </text>
  </g>
}
