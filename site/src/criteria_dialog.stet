// Edits the lab's criteria. Nothing changes until they're applied, since a test that they finish
// can't be reopened.
import widgets/dialog
import ./criteria { Criteria, Preset }
import ./models { Model }
import ./session
import ./words

pub view CriteriaDialog() {
  var draft = session.current.criteria

  <dialog.Dialog aria-label="The lab’s criteria" on.close={session.close_dialog()}>
    <form on.submit={session.set_criteria(@draft)}>
      <h2>"The lab’s criteria"</h2>
      <div class="segmented" role="group" aria-label="Presets">
        for preset in Preset.all {
          <button
            type="button"
            aria-pressed={@draft == preset.criteria}
            on.click={@draft = preset.criteria}
          >
            {preset.label}
          </button>
        }
      </div>
      <Sliders draft={edit @draft}/>
      <Consequences draft={@draft}/>
      <footer>
        <button type="button" on.click={session.close_dialog()}>"Cancel"</button>
        <button class="primary">"Apply"</button>
      </footer>
    </form>
  </dialog.Dialog>
}

view Sliders(edit draft: Criteria) {
  <div class="sliders">
    <label for="tolerance">"Power tolerance"</label>
    <input id="tolerance" type="range" min="1" max="100" value={edit @draft.tolerance}/>
    <output>"{words.tenths(@draft.tolerance)}%"</output>

    <label for="drift">"Temperature tolerance"</label>
    <input id="drift" type="range" min="5" max="100" step="5" value={edit @draft.drift}/>
    <output>"{words.hundredths(@draft.drift)} °C"</output>

    <label for="count">"Blocks that must agree"</label>
    <input id="count" type="range" min="2" max="5" value={edit @draft.block_count}/>
    <output>"{@draft.block_count}"</output>

    <label for="hours">"Shortest block"</label>
    <input id="hours" type="range" min="1" max="8" value={edit @draft.block_hours}/>
    <output>"{@draft.block_hours} h"</output>

    <label for="cycles">"Fewest cycles in a block"</label>
    <input id="cycles" type="range" min="1" max="6" value={edit @draft.block_cycles}/>
    <output>"{@draft.block_cycles}"</output>

    <label for="recovery">"Recovery time"</label>
    <input id="recovery" type="range" min="1" max="6" value={edit @draft.recovery_hours}/>
    <output>"{@draft.recovery_hours} h"</output>
  </div>
}

// The models that, on an average day, defrost before they can give a full set of blocks.
fn too_frequent_for(criteria: Criteria) -> List<Model> {
  Model.all.filter(
    model => model.defrost_hours * 60.0 <= F64(criteria.minutes_needed(model.cycle_minutes))
  )
}

// It's a range if the models' cycles make a difference, as in "23 to 42 h".
fn time_needed(criteria: Criteria) -> Text {
  hours = Model.all.map(model => criteria.minutes_needed(model.cycle_minutes) / 60).sorted()
  (least, most) = (hours[0], hours[hours.size - 1])
  if least == most { "{least} h" } else { "{least} to {most} h" }
}

view Consequences(draft: Criteria) {
  live finished = session.current.count_finished_by(draft)
  live too_frequent = too_frequent_for(draft).size

  <div class="consequences" role="status">
    <p class="muted">
      "Running tests are judged afresh. Those that are over stay as they were reported."
    </p>
    if @finished > 0 {
      <p class="finishes">
        "Applying these finishes " <b>{@finished.with_noun("test", "tests")}</b> " at once."
      </p>
    }
    if @too_frequent > 0 {
      <p class="warning">
        "These need {time_needed(draft)} between defrosts, which is too long for "
        "{@too_frequent} of the {Model.all.size} models on an average day. A test times out after a week."
      </p>
    }
  </div>
}
