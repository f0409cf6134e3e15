// The form that adds many reports at once, from a spreadsheet.
import uploads
import widgets/dialog
import widgets/toasts
import ../desk
import ../text/names { Names }
import ../text/sheet
import ../text/wording { listed }

const sample = """
  {sheet.heading}
  Ann Lee,-12.5,blink,02:14:30,02:14:25.1,02:14:35.4,0.04,GPS
  Bo Park,80,miss
  """

const site_sample = """
  {sheet.site_heading}
  Ann Lee,35.7,-101.8,1100,blink,02:14:25.1,02:14:35.4,0.04,GPS
  Bo Park,36 24 00 N,105 36 00 W,2100,miss
  """

pub view SheetForm(on.close) {
  var rows = ""
  var advice = ""

  action load(file: File) {
    restart if running

    text = await Files.read_text(file)
    @rows = text else @rows
    @advice = if text is none { "That file isn’t UTF-8 text. Save it as CSV first." } else { "" }
  }

  fn add() {
    found = sheet.read(@rows, desk.night.prediction) catch bad {
      @advice = "Line {bad.line}: {bad.advice} Nothing was added."
      return
    }

    added = desk.add(found)
    matched = if added < found.size { " {found.size - added} already in the queue." } else { "" }
    toasts.show("{added.with_noun("report", "reports")} added.{matched}")
    names = Names(found)
    left_out = found.filter(it => not desk.night.has_details_of(it)).map(it => names.of(it))
    if not left_out.is_empty() {
      toasts.show(
        "The sheet has other details for {listed(left_out)}, which weren’t taken. To change a report, edit it.",
        kind: :warning,
        duration: 0s,
      )
    }

    on.close()
  }

  <dialog.AlertDialog class="wide" aria-label="Add from a spreadsheet" on.close={on.close()}>
    <form on.submit={add()}>
      <h2>"Add from a spreadsheet"</h2>
      <p>"Paste its cells, or choose a CSV file. The first row names the columns, like this:"</p>
      if desk.night.prediction is none {
        <pre>{sample}</pre>
      } else {
        <pre>{site_sample}</pre>
        <p>"A row with no site needs the column north_km, and predicted too if it’s a blink."</p>
      }
      <label>"Rows" <textarea spellcheck="false" value={edit @rows}></textarea></label>
      if not @advice.is_empty() { <p class="danger" role="alert">{@advice}</p> }
      <footer>
        <uploads.FileButton
          accept=".csv,.tsv,.txt"
          multiple={false}
          on.files={for file in value { load(file) }}
        >
          "Choose a file…"
        </uploads.FileButton>
        <button type="button" on.click={on.close()}>"Cancel"</button>
        <button class="primary">"Add these"</button>
      </footer>
    </form>
  </dialog.AlertDialog>
}
