// The request and the slice, side by side.
import icons { Icon }
import ./banqueting
import ./clock
import ./controls { Dial }
import ./draw/card { card_width, paint_request, paint_slice }
import ./draw/motion { eased }
import ./game
import ./ledger
import ./picture { Picture }
import ./rules/verdict { measure }
import ./rules/words { counts, explain }

pub view Cards() {
  <section class="cards">
    <RequestCard/>
    <SliceCard/>
    <p id="verdict" class.passed={game.shown?.verdict is some(:accepted(_))}>
      if banqueting.is_on_table and ledger.is_stuck {
        "The banquet can't go on until it can be saved. Reload to try again."
      } else if game.shown is some(slice) {
        {explain(game.order, slice, is_limited: game.scoreboard.is_limited)}
      } else if banqueting.is_over_on_table {
        "This banquet is over."
      } else if game.scoreboard.is_limited {
        "The chef set the angle, so a cut earns one heart at most."
      } else {
        "Judge this one by eye, and keep clear of the ring."
      }
    </p>
  </section>
}

view RequestCard() {
  <figure class="request">
    <h2>"Ordered"</h2>
    <Picture
      id="request"
      width="440"
      height="440"
      aria-label="The request: {game.recipe.name}"
      of={game.ticket}
      units_wide={card_width}
      on.paint={paint_request(value, game.order)}
    />
    <figcaption>
      {counts(measure(game.order.request))}
      if game.recipe.subject is :only(flavor) { ", in {flavor.label}" }
    </figcaption>
  </figure>
}

view SliceCard() {
  // The last try fills a card that would be empty, and is drawn as it was once it had been served.
  live is_last_try = game.shown is none and game.round.last_try is not none
  live pictured = if @is_last_try { game.round.last_try } else { game.shown }
  live matched = if game.phase == :revealed {
    eased(clock.seconds - clock.reveal_time, 0.0, 0.5)
  } else if @is_last_try {
    1.0
  } else {
    0.0
  }

  <figure class="slice" class.covered={@pictured is none} class.last-try={@is_last_try}>
    <h2>
      if game.phase == :revealed {
        "Served"
      } else if @is_last_try {
        "Last try"
      } else if game.shown is none {
        "By eye"
      } else {
        "Preview"
      }
    </h2>
    <Picture
      id="slice"
      width="440"
      height="440"
      aria-label="The face of your cut"
      of={(game.ticket, @pictured?.cut, @matched)}
      units_wide={card_width}
      on.paint={if @pictured is some(slice) { paint_slice(value, game.order, slice, @matched) }}
    />
    if @pictured is some(slice) {
      if @is_last_try {
        <dl>
          for dial in Dial.all {
            <div><dt>{dial.label}</dt><dd>"{dial.reading(slice.cut)}{dial.unit}"</dd></div>
          }
        </dl>
      }
      <figcaption>"{counts(slice.found)} · {slice.fit.likeness}% alike"</figcaption>
    } else {
      <Icon name={icons.eye_off}/>
      <figcaption>"No preview"</figcaption>
    }
  </figure>
}
