// The outcome: the accepted reports' outline, its size, and what it depends on.
import icons { Icon }
import widgets/toasts
import ../desk
import ../picture/scene { Scene }
import ../rules/outcome { Part, outcome, parts_in }
import ../rules/solution { Solution }
import ../text/note
import ../text/wording
import ./figure { Figure }
import ./parts { PartsTable }

pub view Outcome() {
  live solution = outcome(desk.night)
  live parts = parts_in(desk.night, @solution)
  live lines = @solution.lines.size.with_noun("accepted line", "accepted lines")
  live basis = match @solution.fitting {
    :fitted(_) => "The outcome rests on {@lines}."
    :lacking(_) => "There’s no outline from {@lines}."
  }

  <div class="outcome">
    <Figure
      scene={Scene.of_outcome(desk.night, @solution)}
      solution={@solution}
      caption="{@basis} Reports that are waiting or rejected don’t count."
    />
    <Summary solution={@solution} parts={@parts}/>
    <section class="parts">
      <h2>"Report by report"</h2>
      <small>
        "Length and Time set each line against the outline that the other accepted lines give. "
        "If there’s none without it, they have dashes."
      </small>
      <PartsTable parts={@parts}/>
    </section>
  </div>
}

view Summary(solution: Solution, parts: List<Part>) {
  <section class="summary">
    match solution.fitting {
      :fitted(found) => {
        <h2>
          if desk.night.waiting_count() > 0 { "Size and shape so far" } else { "Size and shape" }
        </h2>
        <dl>
          for measure in note.measures(found, desk.night.prediction) {
            <div>
              <dt>{measure.name}</dt>
              <dd><b>{measure.value}</b>" "<small>{measure.error}</small></dd>
            </div>
          }
        </dl>
        <small>
          "Each ± is one standard error. The mean diameter is that of a circle of the same area."
          if desk.night.prediction is not none {
            " The position angle is the long axis’s, from celestial north through east."
          }
        </small>
        <h2>"What it depends on"</h2>
      }
      :lacking(shortfall) => {
        <h2>"No outline"</h2>
        <p>{wording.need(shortfall)}</p>
      }
    }
    <ul class="note">
      for at, sentence in note.dependence(parts) + note.clocks(desk.night, solution) key at {
        <li>{sentence}</li>
      }
    </ul>
    <button on.click={copy_note(note.whole(desk.night, solution, parts))}>
      <Icon name={icons.clipboard}/>"Copy the note"
    </button>
  </section>
}

action copy_note(text: Text) {
  skip if running

  if await Clipboard.write(text) {
    toasts.show("The note is copied.", kind: :success)
  } else {
    toasts.show("This browser wouldn’t copy it.", kind: :error)
  }
}
