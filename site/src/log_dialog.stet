// Asks for a meter's log, and for what the file doesn't say.
import browser
import uploads
import widgets/dialog
import ./bench
import ./log_file { Column }
import ./logged { Conditions, DefrostHours }
import ./reading { RoomSetting, compressor_threshold, heater_threshold }
import ./session

data Choice { file: File, name: Text }

pub view LogDialog() {
  live latest = session.current.logs.last()?.conditions else Conditions {}
  var room: RoomSetting? = @latest.room
  var defrost_hours: DefrostHours? = @latest.defrost_hours
  var chosen: Choice? = none
  var refusal: Text? = none

  fn choose(files: List<File>) {
    file = files.first() else return
    @chosen = Choice { file, name: Files.name(file) }
    @refusal = none
  }

  action open(choice: Choice, conditions: Conditions) {
    skip if running

    bytes = await Files.read_bytes(choice.file) else {
      @refusal = "The file couldn’t be read. If it has changed, choose it again."
      return
    }

    // A spreadsheet may save its notes in another encoding, which doesn't affect the five columns.
    contents = log_file.read(bytes.utf8_lossy(), conditions.room) catch e {
      @refusal = e.message()
      return
    }

    session.open_log(choice.name, contents, conditions)
    bench.bring_into_view()
  }

  // A file that's still being read mustn't open once the dialog has gone.
  fn cancel() {
    open.stop()
    session.close_dialog()
  }

  fn submit() {
    (some(setting), some(hours)) = (@room, @defrost_hours) else return
    if @chosen is some(choice) {
      open(choice, Conditions { room: setting, defrost_hours: hours })
    } else {
      @refusal = "Choose a file first."
    }
  }

  <dialog.Dialog aria-label="Open a log" class="log-dialog" on.close={cancel()}>
    <form on.submit={submit()}>
      <h2>"Open a log"</h2>
      <p>
        "It’s judged at once, under the lab’s present criteria. It has to be a CSV with these "
        "columns, in any order: "
        <b>{Column.all.map(column => Text(column.title)).join(", ")}</b>
        ". A cell that’s in quotes has to end on the line where it begins."
      </p>
      <p class="rows">
        "A minute may have several rows, in succession. Its power, cabinet and room are the averages "
        "of those with no empty cell, and its door is open if any row has Door 1. A minute with no "
        "complete row is missing."
      </p>
      <p class="events">
        "Any row of 0 W, or with the room more than 0.5 °C off, disturbs its minute. So does one of "
        "{heater_threshold / 10} W or more, as a power spike, unless all of the powers are that high "
        "in its minute or the one just before or after, which makes it the heater’s."
      </p>
      <uploads.DropZone on.files={choose(value)}>
        <div class="chooser">
          <uploads.FileButton accept=".csv,text/csv" multiple={false} on.files={choose(value)}>
            "Choose a file"
          </uploads.FileButton>
          if @chosen is some(choice) {
            <b class="file-name">{choice.name}</b>
          } else {
            <span class="muted">"or drop one here"</span>
          }
        </div>
      </uploads.DropZone>
      <label>
        "Room setting, in whole °C from 0 to 50"
        <input type="number" min="0" max="50" required value={edit @room}/>
      </label>
      <label>
        "Defrost interval, in whole hours from 1 to 200"
        <input type="number" min="1" max="200" required value={edit @defrost_hours}/>
      </label>
      <p class="limits muted">
        "The thresholds stay at {compressor_threshold / 10} W for the compressor and "
        "{heater_threshold / 10} W for the defrost heater. Nothing is known of the time before minute 0."
      </p>
      if @refusal is some(message) { <p class="refusal alert danger" role="alert">{message}</p> }
      <footer>
        <button type="button" on.click={cancel()}>"Cancel"</button>
        <button class="primary">"Judge the log"</button>
      </footer>
    </form>
  </dialog.Dialog>
}
