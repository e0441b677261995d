// The request and the slice, side by side.
import browser
import icons { Icon }
import ./draw/card { card_width, paint_request, paint_slice }
import ./draw/motion { eased }
import ./draw/pen { fresh_pen }
import ./game
import ./rules/verdict { measure }
import ./rules/words { counts, explain }

pub view Cards() {
  <section class="cards">
    <RequestCard/>
    <SliceCard/>
    <p id="verdict" class.passed={game.shown?.verdict is some(:accepted(_))}>
      if game.shown is some(slice) {
        {explain(game.order, slice)}
      } else {
        "Judge this one by eye, and keep clear of the ring."
      }
    </p>
  </section>
}

view RequestCard() {
  task paint {
    restart on game.order

    await next_draw()
    pen = fresh_pen(document.element("canvas#request"), card_width) else return
    paint_request(pen, game.order)
  }

  <figure class="request">
    <h2>"Ordered"</h2>
    <canvas
      id="request"
      width="440"
      height="440"
      role="img"
      aria-label="The request: {game.recipe.name}"
    ></canvas>
    <figcaption>
      {counts(measure(game.order.request))}
      if game.recipe.subject is :only(flavor) { ", in {flavor.label}" }
    </figcaption>
  </figure>
}

view SliceCard() {
  live matched = if game.phase == :revealed {
    eased(game.seconds - game.reveal_time, 0.0, 0.5)
  } else {
    0.0
  }

  task paint {
    restart on game.shown, @matched

    await next_draw()
    pen = fresh_pen(document.element("canvas#slice"), card_width) else return
    slice = game.shown else return
    paint_slice(pen, game.order, slice, @matched)
  }

  <figure class="slice" class.covered={game.shown is none}>
    <h2>
      if game.phase == :revealed {
        "Served"
      } else if game.shown is none {
        "By eye"
      } else {
        "Preview"
      }
    </h2>
    <canvas
      id="slice"
      width="440"
      height="440"
      role="img"
      aria-label="The face of your cut"
    ></canvas>
    if game.shown is some(slice) {
      <figcaption>"{counts(slice.found)} · {slice.fit.likeness}% alike"</figcaption>
    } else {
      <Icon name={icons.eye_off}/>
      <figcaption>"No preview"</figcaption>
    }
  </figure>
}
