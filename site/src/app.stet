import widgets/tabs
import widgets/toasts
import widgets/tooltips
import ./desk { Stage }
import ./picture/scene { Scene }
import ./text/wording
import ./views/dialogs
import ./views/drag
import ./views/figure { Figure }
import ./views/keys
import ./views/masthead { Masthead }
import ./views/panel { Panel }
import ./views/queue { Queue }
import ./views/result { Outcome }

view Page() {
  <main class="desk dark" on.keydown={keys.press(event)}>
    <Masthead/>
    if desk.is_unreadable {
      <p class="alert warning">
        "The night that this browser had saved couldn’t be read, so this is the example."
      </p>
    }
    if desk.night.reports.is_empty() {
      <div class="empty">
        <h2>"No reports yet"</h2>
        <p>"Three blinks give an outline, and with a fourth each can be judged by the rest."</p>
        <button on.click={dialogs.open(:add_report)}>"Add the first report"</button>
        <button class="ghost" on.click={dialogs.open(:add_sheet)}>"Add from a spreadsheet"</button>
      </div>
    } else {
      <Stages/>
    }
    <dialogs.Dialogs/>
    <toasts.ToastList/>
    <tooltips.Tooltips/>
  </main>
}

view Stages() {
  <tabs.Tabs
    id="stages"
    aria-label="Stages"
    items={Stage.all}
    selected={desk.stage}
    on.select={desk.show(value)}
  >
    view label(stage) { {stage.label} }
  </tabs.Tabs>
  <tabs.Panel id="stages">
    match desk.stage {
      :review => <Reviewing/>
      :outcome => <Outcome/>
    }
  </tabs.Panel>
}

view Reviewing() {
  review = drag.shown_review else return

  <div class="review">
    <Queue/>
    <Figure
      scene={Scene.of_review(desk.night, review)}
      solution={review.others}
      caption={wording.basis(review, desk.night)}
    />
    <Panel review={review}/>
  </div>
}
