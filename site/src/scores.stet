// The scores of the finished banquets, and the code that carries them to another device.
import fields
import icons { Icon }
import extra/data_table
import widgets/dialog { Dialog }
import ./game
import ./transfer { CodeBox, YourCode }

data Score { banquet: Int, score: Int }
Score is fields.Fields

pub view Scores() {
  var is_open = false

  <button class="ghost icon" aria-label="Banquet scores" on.click={@is_open = true}>
    <Icon name={icons.trophy}/>
  </button>
  if @is_open {
    <Dialog class="trophy" aria-label="The scores" on.close={@is_open = false}>
      <h2 tabindex="-1" autofocus>"Banquet scores"</h2>
      <ScoreTable/>
      <YourCode/>
      <CodeBox/>
      <button class="primary" on.click={@is_open = false}>"Back to the pudding"</button>
    </Dialog>
  }
}

pub view ScoreTable() {
  live scores = game.scoreboard.banquets.scores()
  live best = @scores.max()
  live rows = List.filled_by(@scores.size, i => Score { banquet: i + 1, score: @scores[i] })
  live columns = [data_table.column("banquet", "Banquet"), data_table.column("score", "Score")]
  live table = data_table.table(
    @rows,
    row => "{row.banquet}",
    @columns,
    default_sort: "-banquet",
    is_paged: false,
  )

  <data_table.Table
    table={@table}
    label="Finished banquets"
    empty="No banquet has been finished yet."
    cards={false}
    class="scores"
  >
    view cell(row, field) {
      if field == "banquet" {
        "Banquet {row.banquet}"
      } else {
        if row.score == @best { <span class="badge">"Best"</span> " " }
        "{row.score}"
      }
    }
  </data_table.Table>
}
