import widgets/dialog
import widgets/shortcuts
import ../rules/physics { battery_days }
import ../state/keyboard

pub view Help(on.close) {
  <dialog.Dialog class="help" aria-label="How to play" on.close={on.close()}>
    <h2 tabindex="-1" autofocus>"How to play"</h2>
    <p>"Each hidden planet sits still on a dot of the grid, and has a whole mass from 1 to 9."</p>
    <ol>
      <li>
        <b>"Send beacons. "</b>
        "Drag the launcher round the rim, and its arrow to set the angle and speed. A "
        <span class="seen">"gold number"</span>
        " marks each exit, and after a gentle bend a gold beam shows where the pull came from. "
        "A beacon is lost if it hits a planet, or is still inside after {battery_days} days."
      </li>
      <li>
        <b>"Try masses. "</b>
        "Press the dust to place one, and drag it about, or out of the cloud to remove it. "
        <span class="predicted">"Blue paths"</span>
        " are what your masses predict, and a "
        <span class="missed">"red arc"</span>
        " is how far one misses. If the chosen path is running late, a blue dot shows how far it "
        "had got when the real beacon came out."
      </li>
      <li>
        <b>"Follow the beams. "</b>
        <span class="seen">"Gold beams"</span>
        " show where the chosen mass belongs, taking your other masses as right. So add a mass for "
        "the next planet, and drag it to where they meet. If your other masses are wrong, or two "
        "planets are missing, a beam can point at nothing. Turn off Other paths to see the beams "
        "with only the chosen beacon's path."
      </li>
      <li>
        <b>"Blow the dust away. "</b>
        "A path turns "
        <span class="matched">"green"</span>
        " when it comes out at the right place, angle, time and speed. Turn them all green, and "
        "then see if you were right."
      </li>
    </ol>
    <p>
      "Start with fast beacons from several sides, and find the heaviest planet first. Watch the "
      "fit rise as you drag. The arrow keys move the chosen mass, and 1 to 9 set how heavy it is."
    </p>
    <p>
      "If a pass confuses you, use its Set aside toggle in the log, or choose it and press X. Its "
      "path and beam go, and the gauge leaves it out, until you do the same again. It still has to "
      "match before your guess is called ready."
    </p>
    <shortcuts.Sheet commands={keyboard.listed}/>
    <footer><button class="primary" on.click={on.close()}>"Got it"</button></footer>
  </dialog.Dialog>
}
