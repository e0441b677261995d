// A Heart in the Pudding: tilt one flat cut so that the slice shows the shape that's asked for.
import widgets/dialog { ConfirmDialog }
import ./banquet_bar { BanquetBar }
import ./banqueting
import ./cards { Cards }
import ./closing_card { ClosingCard }
import ./controls { Controls }
import ./earnings { UnsavedNotice }
import ./ledger
import ./menu_bar { MenuBar }
import ./ending { Ending }
import ./help { Help, press_key }
import ./scores { Scores }
import ./suitor { Suitor }
import ./sound { Sound }
import ./stage { Stage }
import ./transfer

// Nothing else can write to the browser's storage, so saved hearts only come from a round or a
// code.
claim never uses Storage.set except [
  earnings.change,
  ledger.change,
  sound.toggle_sound,
  transfer.has_room_for,
]

view Page() {
  <div class="table dark" on.keydown={press_key(event)}>
    <UnsavedNotice/>
    <header>
      if banqueting.is_on_table {
        <BanquetBar/>
      } else {
        <hgroup>
          <h1>"A Heart " <em>"in the"</em> " Pudding"</h1>
          <p>"One flat cut. Make the slice match the order."</p>
        </hgroup>
      }
      <MenuBar/>
      <div class="tools"><Scores/><Sound/><Help/></div>
    </header>
    <main>
      <Suitor/>
      <Cards/>
      <Stage/>
      <Controls/>
    </main>
    if ending.is_shown { <Ending/> }
    if banqueting.is_closing_card_shown { <ClosingCard/> }
    <ConfirmDialog/>
  </div>
}
