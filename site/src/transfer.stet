// The code that takes this browser's progress to another device.
import icons { Icon }
import ./game

pub view YourCode() {
  live code = game.carried.code()

  // The code that Copy was last pressed for, and whether it worked. Another tab may play meanwhile.
  var last_copy: (Text, Bool)? = none

  action copy_code() {
    skip if running

    shown = @code
    @last_copy = (shown, await Clipboard.write(shown))
  }

  <section class="code">
    <h3><label for="your-code">"Your code"</label></h3>
    <p>"Send it to yourself, and load it on another device."</p>
    <textarea id="your-code" readonly spellcheck="false" value={@code}></textarea>
    <button on.click={copy_code()}><Icon name={icons.clipboard_copy}/>"Copy"</button>
    <p id="copied" role="status">
      if @last_copy is some((copied, is_done)) and copied == @code {
        if is_done { "Copied." } else { "It couldn't be copied. Select it, and copy it by hand." }
      }
    </p>
  </section>
}
