// The evening's orders, with the hearts that each has earned.
import icons { Icon }
import widgets/tooltips { Tooltips }
import ./banqueting
import ./game
import ./rules/menu { recipes }
import ./rules/verdict { Hearts }

pub view MenuBar() {
  live progress = game.scoreboard.progress

  <nav aria-label="Orders">
    for number, recipe in recipes key number {
      hearts = @progress.hearts_for(recipe.name)
      <button
        class="plain order"
        class.by-eye={recipe.ring is not none}
        aria-current={if game.ticket == :menu(number) { "step" } else { none }}
        aria-label="{recipe.name}, {hearts.with_noun("heart", "hearts")}"
        data-tip={recipe.name}
        on.click={game.open(:menu(number))}
      >
        "{number + 1}"
        <HeartRow hearts={hearts}/>
      </button>
    }
    <button
      class="plain order by-eye"
      aria-current={if game.ticket is :surprise(_) { "step" } else { none }}
      aria-label="Chef's surprise, {@progress.surprises} served"
      data-tip="Chef's surprise"
      on.click={game.open_surprise()}
    >
      <Icon name={icons.infinity}/>
      <small>"{@progress.surprises}"</small>
    </button>
    <button
      class="plain order by-eye banquet"
      aria-current={if banqueting.is_on_table { "step" } else { none }}
      data-tip="Six courses, and a dozen puddings"
      on.click={banqueting.open()}
    >
      <Icon name={icons.utensils}/>
      <small>"Banquet"</small>
    </button>
    <Tooltips/>
  </nav>
}

pub view HeartRow(hearts: Hearts) {
  <span class="hearts" role="img" aria-label="{hearts} of 3 hearts">
    for place in 1..=3 {
      <span class.earned={place <= hearts}><Icon name={icons.heart}/></span>
    }
  </span>
}
