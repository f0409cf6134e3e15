import widgets/tooltips
import ./desk
import ./picture/scene { Scene }
import ./text/wording
import ./views/figure { Figure }
import ./views/masthead { Masthead }
import ./views/panel { Panel }
import ./views/queue { Queue }

view Page() {
  <main class="desk dark">
    <Masthead/>
    if desk.is_unreadable {
      <p class="alert warning">
        "The night that this browser had saved couldn’t be read, so this is the example."
      </p>
    }
    if desk.current_review is some(review) {
      <div class="review">
        <Queue/>
        <Figure
          scene={Scene.of_review(desk.night, review)}
          solution={review.others}
          caption={wording.basis(review, desk.night)}
        />
        <Panel review={review}/>
      </div>
    }
    <tooltips.Tooltips/>
  </main>
}
