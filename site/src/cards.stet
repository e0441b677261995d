// The request and the slice, side by side.
import browser
import icons { Icon }
import ./banqueting
import ./clock
import ./controls { Dial }
import ./draw/card { card_width, paint_request, paint_slice }
import ./draw/motion { eased }
import ./draw/pen { fresh_pen }
import ./game
import ./ledger
import ./rules/verdict { measure }
import ./rules/words { counts, explain }

pub view Cards() {
  <section class="cards">
    <RequestCard/>
    <SliceCard/>
    <p id="verdict" class.passed={game.shown?.verdict is some(:accepted(_))}>
      if banqueting.is_on_table and ledger.is_stuck {
        "The banquet can't go on until it can be saved. Reload to try again."
      } else if game.shown is some(slice) {
        {explain(game.order, slice, is_limited: game.scoreboard.is_limited)}
      } else if banqueting.is_over_on_table {
        "This banquet is over."
      } else if game.scoreboard.is_limited {
        "The chef set the angle, so a cut earns one heart at most."
      } else {
        "Judge this one by eye, and keep clear of the ring."
      }
    </p>
  </section>
}

view RequestCard() {
  fn paint_card() {
    pen = fresh_pen(document.element("canvas#request"), card_width) else return
    paint_request(pen, game.order)
  }

  task paint {
    restart on game.order

    await next_draw()
    paint_card()
  }

  <figure class="request">
    <h2>"Ordered"</h2>
    <canvas
      id="request"
      width="440"
      height="440"
      role="img"
      aria-label="The request: {game.recipe.name}"
      on.mount={element.on_contextrestored(_ => paint_card())}
    ></canvas>
    <figcaption>
      {counts(measure(game.order.request))}
      if game.recipe.subject is :only(flavor) { ", in {flavor.label}" }
    </figcaption>
  </figure>
}

view SliceCard() {
  // The last try fills a card that would be empty, and is drawn as it was once it had been served.
  live is_last_try = game.shown is none and game.round.last_try is not none
  live pictured = if @is_last_try { game.round.last_try } else { game.shown }
  live matched = if game.phase == :revealed {
    eased(clock.seconds - clock.reveal_time, 0.0, 0.5)
  } else if @is_last_try {
    1.0
  } else {
    0.0
  }

  fn paint_card() {
    pen = fresh_pen(document.element("canvas#slice"), card_width) else return
    slice = @pictured else return
    paint_slice(pen, game.order, slice, @matched)
  }

  task paint {
    restart on @pictured, @matched

    await next_draw()
    paint_card()
  }

  <figure class="slice" class.covered={@pictured is none} class.last-try={@is_last_try}>
    <h2>
      if game.phase == :revealed {
        "Served"
      } else if @is_last_try {
        "Last try"
      } else if game.shown is none {
        "By eye"
      } else {
        "Preview"
      }
    </h2>
    <canvas
      id="slice"
      width="440"
      height="440"
      role="img"
      aria-label="The face of your cut"
      on.mount={element.on_contextrestored(_ => paint_card())}
    ></canvas>
    if @pictured is some(slice) {
      if @is_last_try {
        <dl>
          for dial in Dial.all {
            <div><dt>{dial.label}</dt><dd>"{dial.reading(slice.cut)}{dial.unit}"</dd></div>
          }
        </dl>
      }
      <figcaption>"{counts(slice.found)} · {slice.fit.likeness}% alike"</figcaption>
    } else {
      <Icon name={icons.eye_off}/>
      <figcaption>"No preview"</figcaption>
    }
  </figure>
}
