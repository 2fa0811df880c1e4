// What the page works out, and what it leaves out.
import widgets/dialog

pub view Help(children: view(), on.close) {
  <dialog.Dialog class="help" aria-labelledby="help-title" on.close={on.close()}>
    <h2 id="help-title" tabindex="-1" autofocus>"How it works"</h2>
    <p>
      "Sound is followed from the speaker to each row through one and two bounces, off the panels, the roof and both walls. A reflection counts only if nothing stands in the way of any leg of its path."
    </p>
    <h3>"Verdicts"</h3>
    <p>
      "A row has an "
      <b>"echo"</b>
      " if any reflection comes after the echo delay and reaches the echo strength. Otherwise it's "
      <b>"helped"</b>
      " if any is early enough and strong enough, and otherwise it gets "
      <b>"nothing"</b> "."
    </p>
    <p>
      "The strongest echo is the one that's named. If it has bounced twice, the blame goes to the surface that adds more to its delay. Right in a square corner, that's the one that the sound meets more squarely."
    </p>
    <h3>"Positions"</h3>
    <p>
      "The speaker can have up to four positions. Each is judged alone, and a row gets the worst of their verdicts: an echo, or else nothing, or else the weakest help. The rays, the large chart, Listen, the clap and Aim all use the position that's chosen."
    </p>
    <h3>"Strength"</h3>
    <p>
      "Strength is an estimate at 1 kHz. It allows for distance, the finish, the spreading or focusing of a curve, the size of a panel, and a voice being quieter behind. The floor absorbs sound, and listeners don't block it. There are no side walls and no reverberation."
    </p>
    <p>
      "A flat panel that runs along the roof or a wall, at most 0.10 m from it, reflects as part of that surface. Any other small panel, or a small absorbing patch, may cure an echo here that it wouldn't in a real hall."
    </p>
    <h3>"Keys"</h3>
    <p>
      "Tab to a handle, and move it with the arrow keys. Shift makes the steps five times as large."
    </p>
    children()
    <footer><button type="button" on.click={on.close()}>"Close"</button></footer>
  </dialog.Dialog>
}
