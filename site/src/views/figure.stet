// The picture with its flags and its key. No outline is drawn except in one of these.
import icons { Icon }
import extra/zoomable { Zoomable }
import ../picture/frame { width }
import ../picture/scene { Scene }
import ../rules/solution { Solution }
import ../text/wording
import ./drag
import ./plot { Plot }

const replay_ms = 5000.0

pub view Figure(scene: Scene, solution: Solution, caption: Str) {
  var sweep: F64? = none

  live is_review = scene.traces.any(it => it.is_current)

  task replay {
    run while @sweep is not none

    start = await Window.next_frame()
    loop {
      share = (await Window.next_frame() - start) / replay_ms
      if share >= 1.0 { break }
      @sweep = share * width
    }

    @sweep = none
  }

  // The picture may never hear a drag's end if a key takes it away, or brings up another window.
  task end_any_drag {
    on_exit(() => drag.let_go())
    loop {
      await Window.wait_for(["blur"])
      drag.let_go()
    }
  }

  <figure>
    for at, flag in wording.flags(solution) key at {
      <p class="flag" role="alert"><Icon name={icons.flag}/><span>{flag}</span></p>
    }
    // In a review, a drag slides the line, so it can't also pan the picture.
    if @is_review {
      <Plot scene={scene} sweep={@sweep}/>
    } else {
      <Zoomable label="The shadow"><Plot scene={scene} sweep={@sweep}/></Zoomable>
    }
    <figcaption>
      <button class="small" on.click={@sweep = if @sweep is none { 0.0 } else { none }}>
        if @sweep is none {
          <Icon name={icons.play}/>"Replay"
        } else {
          <Icon name={icons.square}/>"Stop"
        }
      </button>
      <ul class="key" aria-label="Key">
        if @is_review {
          <li class="key-current">"this report"</li>
          <li class="key-expected">"predicted"</li>
        }
        <li class="key-accepted">"accepted"</li>
        <li class="key-offset">"clock offset"</li>
        <li class="key-waiting">"waiting"</li>
        <li class="key-reported">"before correction"</li>
      </ul>
      <p class="basis">{caption}</p>
    </figcaption>
  </figure>
}
