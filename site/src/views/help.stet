import widgets/dialog
import widgets/shortcuts
import ./keys

pub view Help(on.close) {
  <dialog.Sheet side={:right} aria-label="How it works" on.close={on.close()}>
    <div class="stack">
      <div class="row">
        <h2>"How it works"</h2>
        <button class="end" on.click={on.close()}>"Close"</button>
      </div>
      <p>
        "When an asteroid passes before a star, its shadow sweeps over the ground. Each observer "
        "inside it sees the star blink out, and the time that it’s gone is one line across the "
        "shadow. Together, the lines trace the asteroid’s outline."
      </p>
      <p>
        <b>"No report judges itself. "</b>
        "Each is shown against an ellipse that’s fitted to the others, apart from those you’ve "
        "rejected. The faint ellipses show how uncertain that is."
      </p>
      <p>
        <b>"A wrong clock still measures a length. "</b>
        "If you allow an offset, the line counts by its length alone, and is slid to where it fits. "
        "If you know the error from elsewhere, type the correction and accept it, and its place counts too."
      </p>
      <p>
        <b>"A miss is a check. "</b>
        "It never bends the fit, but any outline that crosses an accepted miss is flagged."
      </p>
      <p>
        <b>"A prediction places each site. "</b>
        "If the night has one, a report can give its latitude, longitude and height, and its track "
        "and predicted time are worked out. They follow any change to the prediction."
      </p>
      <shortcuts.Sheet commands={keys.commands}/>
    </div>
  </dialog.Sheet>
}
