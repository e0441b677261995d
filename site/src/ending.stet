// What happens once the heart has been served.
import icons { Icon }
import widgets/dialog { Dialog }
import ./banqueting
import ./game
import ./rules/menu { recipes }

pub var is_shown = false

pub fn show() { @is_shown = true }

fn leave() { @is_shown = false }

fn go_to_banquet() {
  leave()
  banqueting.open()
}

fn go_to_surprise() {
  leave()
  game.open_surprise()
}

pub view Ending() {
  live total = game.scoreboard.progress.total()

  <Dialog class="ending" aria-label="The answer" on.close={leave()}>
    <Icon name={icons.heart}/>
    <h2>"Robin said yes."</h2>
    <p>"The ring turned up on the third spoonful, without a scratch. Alby has had to sit down."</p>
    <p class="tally">"You've earned {@total} of {3 * recipes.size} hearts."</p>
    <p>"They'll be back every anniversary, and the chef has no end of surprises."</p>
    <p>"And there's a wedding banquet to cater, with only a dozen puddings."</p>
    <div class="actions">
      <button on.click={leave()}>"Close"</button>
      <button on.click={go_to_banquet()}>"To the banquet"</button>
      <button class="primary" on.click={go_to_surprise()}>"Surprise me"</button>
    </div>
  </Dialog>
}
