// Explains the method, with the criteria that are in force.
import widgets/dialog
import widgets/shortcuts
import ./commands
import ./frost { door_allowance }
import ./reading { compressor_threshold, heater_threshold }
import ./session
import ./words

pub view HelpDialog() {
  criteria = session.current.criteria

  <dialog.Dialog aria-label="How it works" class="help" on.close={session.close_dialog()}>
    <h2 tabindex="-1" autofocus>"How it works"</h2>
    <p>
      "A fridge arrives warm and works hard for hours, so a test that stops too soon reads high. "
      "One that never sees a defrost reads low. The console waits until it has neither problem."
    </p>
    <ol>
      <li>
        <b>"Cycles. "</b>
        "From {compressor_threshold / 10} W the meter is seeing the compressor, and from "
        "{heater_threshold / 10} W the defrost heater. A cycle runs from one start of the "
        "compressor to the next. It’s clean if there was no defrost, open door, power cut, power "
        "spike or room that was too warm or too cold in it, in the minute that closes it, or in the "
        "{criteria.recovery_hours} h before it."
      </li>
      <li>
        <b>"Blocks. "</b>
        "Clean cycles are grouped into blocks of at least {criteria.block_hours} h and "
        "{criteria.block_cycles.with_noun("cycle", "cycles")}. Once {criteria.block_count} in a "
        "row are within {words.tenths(criteria.tolerance)}% in power and "
        "{words.hundredths(criteria.drift)} °C in temperature, they give the steady use. The "
        "newest set that agrees is used."
      </li>
      <li>
        <b>"Defrosts. "</b>
        "A defrost costs whatever its cycle and its recovery took beyond steady use. It counts if "
        "nothing disturbed it, the block just before it was within twice the tolerance of the steady "
        "power, and it took more than steady running would have. "
        "But it doesn’t count if it clears frost left by an upset: since the "
        "heater last ran, or else since the test began, the door was open for more than "
        "{door_allowance} minutes in all, or there was a power cut in the heater’s last minute "
        "or the one after it. Nor does one that came before the first cycle."
      </li>
      <li>
        <b>"The figure. "</b>
        "A year of steady use is added to a year of defrosts, at the maker’s declared interval. "
        "The true use comes from a simulated twin that runs undisturbed for days."
      </li>
      <li>
        <b>"Logs. "</b>
        "Your own meter’s log is judged in the same way, but has no true use. A missing minute is "
        "a disturbance, and the minute after it is never a start. In the rule on frost it counts "
        "as both an open door and no power, and the meter’s average leaves it out."
      </li>
      <li>
        <b>"Several rows a minute. "</b>
        "Their averages give the energy and the temperatures, but what happened goes by every filled "
        "cell. A minute is the heater’s if all of its powers are {heater_threshold / 10} W or more. "
        "If only some are, it’s the heater’s next to such a minute, and otherwise a power spike. A "
        "minute that isn’t the heater’s is the compressor’s if it averages "
        "{compressor_threshold / 10} W or more. Any row with an open door, 0 W or the room more than "
        "0.5 °C off disturbs its minute, even a heater’s."
      </li>
    </ol>
    <shortcuts.Sheet commands={commands.all}/>
    <footer><button class="primary" on.click={session.close_dialog()}>"Close"</button></footer>
  </dialog.Dialog>
}
