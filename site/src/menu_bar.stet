// The evening's orders, with the hearts that each has earned.
import icons { Icon }
import ./game
import ./rules/menu { recipes }
import ./rules/verdict { Hearts }

pub view MenuBar() {
  <nav aria-label="Orders">
    for number, recipe in recipes key number {
      hearts = game.progress.hearts_for(recipe.name)
      <button
        class="plain order"
        class.by-eye={recipe.ring is not none}
        aria-current={if game.number == number { "step" } else { none }}
        aria-label="{recipe.name}, {hearts.with_noun("heart", "hearts")}"
        title={recipe.name}
        on.click={game.open(number)}
      >
        "{number + 1}"
        <HeartRow hearts={hearts}/>
      </button>
    }
  </nav>
}

pub view HeartRow(hearts: Hearts) {
  <span class="hearts" role="img" aria-label="{hearts} of 3 hearts">
    for place in 1..=3 {
      <span class.earned={place <= hearts}><Icon name={icons.heart}/></span>
    }
  </span>
}
