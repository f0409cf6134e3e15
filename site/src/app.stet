import ./desk
import ./picture/scene { Scene }
import ./views/plot { Plot }
import ./views/queue { Queue }

view Page() {
  <main class="desk dark">
    <h1>{desk.night.name}</h1>
    if desk.current_review is some(review) {
      <div class="review">
        <Queue/>
        <Plot
          scene={Scene.of_review(desk.night, review)}
          label="The report against the outline that the others give"
        />
      </div>
    }
  </main>
}
