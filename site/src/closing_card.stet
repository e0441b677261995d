// What's shown once a banquet is over.
import widgets/dialog { Dialog }
import ./banqueting
import ./draw/card { card_width, paint_request }
import ./menu_bar { HeartRow }
import ./picture { Picture }
import ./rules/course { Position, course }
import ./rules/verdict { Hearts }
import ./rules/words { closing_remark, reckoning }
import ./scores { ScoreTable }
import ./suitor { Mood, Portrait }

pub view ClosingCard() {
  live number = banqueting.number
  live banquet = banqueting.present
  live mood: Mood = if @banquet.is_all_passed() { :delighted } else { :glum }

  <Dialog class="closing" aria-label="Banquet {@number}" on.close={banqueting.leave_closing_card()}>
    <h2 tabindex="-1" autofocus>"Banquet {@number} scored {@banquet.score()}"</h2>
    <p class="tally">{reckoning(@banquet)}</p>
    <ol class="courses">
      for at, hearts in @banquet.hearts key at {
        position = Position.of(at) else continue
        <Course banquet={@number} position={position} hearts={hearts}/>
      }
    </ol>
    <div class="remark"><Portrait mood={@mood}/><p>{closing_remark(@banquet)}</p></div>
    <div class="actions">
      <button on.click={banqueting.leave_closing_card()}>"Close"</button>
      <button class="primary" on.click={banqueting.start(@number + 1)}>
        "Start Banquet {@number + 1}"
      </button>
    </div>
    <ScoreTable/>
  </Dialog>
}

view Course(banquet: Int, position: Position, hearts: Hearts) {
  live order = course(banquet, position)

  <li>
    <Picture
      width="220"
      height="220"
      aria-label="The request: {@order.recipe.name}"
      of={(banquet, position)}
      units_wide={card_width}
      on.paint={paint_request(value, @order)}
    />
    <span class="name">{@order.recipe.name}</span>
    <HeartRow hearts={hearts}/>
  </li>
}
