// A Heart in the Pudding: tilt one flat cut so that the slice shows the shape that's asked for.
import ./controls { Dials }
import ./stage { Stage }

view Page() {
  <div class="table dark">
    <header>
      <h1>"A Heart " <em>"in the"</em> " Pudding"</h1>
    </header>
    <main>
      <Stage/>
      <section class="controls">
        <Dials/>
      </section>
    </main>
  </div>
}
