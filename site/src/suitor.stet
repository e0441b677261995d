// Alby, the suitor, and what he has to say.
import ./banqueting
import ./game
import ./menu_bar { HeartRow }
import ./rules/words { reaction }

pub table Mood | mouth: Literal                        | brows: Literal {
  nervous      | "M41 68q4.5-4 9 0t9 0"                | "M31 39l12-4M69 39l-12-4"
  breathless   | "M46 68a4 4 0 1 0 8 0a4 4 0 1 0-8 0z" | "M31 35l12-3M69 35l-12-3"
  delighted    | "M38 64h24q-2 11-12 11t-12-11z"       | "M31 36q6-5 12-1M69 36q-6-5-12-1"
  glum         | "M41 71q9-8 18 0"                     | "M31 40l12-5M69 40l-12-5"
  aghast       | "M43 70a7 8 0 1 1 14 0q0 5-7 5t-7-5z" | "M31 34l12-5M69 34l-12-5"
}

live mood: Mood = match (game.phase, game.round.served?.verdict) {
  (:aiming, _) => :nervous
  (:parting, _) => :breathless
  (:revealed, some(:accepted(_))) => :delighted
  (:revealed, some(:struck_ring)) => :aghast
  (:revealed, _) => :glum
}

pub view Suitor() {
  <section class="suitor">
    <Portrait mood={@mood}/>
    <div class="speech" role="status">
      if game.phase == :revealed and game.round.served is some(slice) {
        <h2>{game.recipe.name}<HeartRow hearts={game.scoreboard.hearts}/></h2>
        <p>{reaction(slice.verdict)}</p>
      } else if game.is_hint_shown {
        <h2>{game.recipe.name}<small>"The chef whispers"</small></h2>
        <p>{game.recipe.hint}</p>
      } else {
        <h2>
          {game.recipe.name}
          if game.ticket is :course(_, position) {
            <HeartRow hearts={banqueting.present.hearts[position]}/>
          }
        </h2>
        <p>{game.recipe.plea}</p>
      }
    </div>
  </section>
}

pub view Portrait(mood: Mood) {
  <svg
    class="portrait {mood.name}"
    viewBox="0 0 100 110"
    role="img"
    aria-label="Alby, looking {mood.name}"
  >
    <path d="M12 110q2-24 38-26q36 2 38 26z" fill="#3d5590"/>
    <path d="M39 82h22l-11 28z" fill="#fff4e2"/>
    <path d="M50 91l-13-7v14zl13-7v14z" fill="#ff5582"/>
    <g class="head">
      <path d="M20 48a6 7 0 1 0 0 14h60a6 7 0 1 0 0-14z" fill="#eaa97f"/>
      <ellipse cx="50" cy="51" rx="30" ry="33" fill="#f7c49c"/>
      <path
        d="M19 49q-6-34 22-36q6-9 19-7q-5 3-4 7q30 2 25 36q-4-16-13-22q-18 6-37-1q-9 8-12 23z"
        fill="#8a4a2c"
      />
      <circle cx="30" cy="64" r="5.5" fill="#ff7c9c" opacity="0.5"/>
      <circle cx="70" cy="64" r="5.5" fill="#ff7c9c" opacity="0.5"/>
      <g
        class="features"
        stroke-width="2"
        stroke-linecap="round"
        stroke-linejoin="round"
        fill="none"
      >
        <circle cx="38" cy="50" r="9"/>
        <circle cx="62" cy="50" r="9"/>
        <path d="M47 49h6"/>
        <path d={mood.brows}/>
        <path class="mouth" d={mood.mouth}/>
        if mood == :delighted {
          <path d="M34 52q4-6 8 0M58 52q4-6 8 0"/>
        } else {
          <path class="pupils" d="M37 51h0M61 51h0" stroke-width="6"/>
        }
      </g>
      if mood != :delighted {
        <path class="sweat" d="M80 28q-8 12 0 12t0-12z" fill="#a9dcff"/>
      }
    </g>
  </svg>
}
