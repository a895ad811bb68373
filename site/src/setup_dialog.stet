// Changes a chamber's room temperature and its fridge's thermostat, which restarts the test.
import widgets/dialog
import ./job { Job }
import ./models { Room, Thermostat }
import ./session
import ./words

pub view SetupDialog(job: Job) {
  var setup = job.rig.setup

  <dialog.Dialog aria-label="Chamber setup" on.close={session.close_dialog()}>
    <form on.submit={session.restart(@setup)}>
      <h2>"Set up chamber {job.chamber + 1}"</h2>
      <label>
        "Room"
        <select value={edit @setup.room}>
          for room in Room.all {
            <option value={room.name}>"{room.degrees.to_fixed(0)} °C, {room.name}"</option>
          }
        </select>
      </label>
      <label>
        "Thermostat"
        <select value={edit @setup.thermostat}>
          for setting in Thermostat.all {
            <option value={setting.name}>"{setting.degrees.to_fixed(0)} °C, {setting.name}"</option>
          }
        </select>
      </label>
      <p class="muted">
        "{job.title()} starts again from warm, and its {words.duration(job.trial.minutes())} of "
        "readings are thrown away. The chamber keeps this setup for the fridges that follow."
      </p>
      <footer>
        <button type="button" on.click={session.close_dialog()}>"Cancel"</button>
        <button class="primary">"Restart the test"</button>
      </footer>
    </form>
  </dialog.Dialog>
}
