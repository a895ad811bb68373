// What the engineer can do to the chamber of the test that's on the bench.
import icons { Icon }
import ./job { Job }
import ./rig { Upset }
import ./session
import ./words

table wording(upset: Upset) -> (Str, Text) {
  :open_door => ("Open the door", "Leaves the door open")
  :warm_food => ("Add warm food", "Warms the shelves for hours, with the door open")
  :heat_wave => ("Overheat the room", "Turns the room up by {rig.heat_wave_degrees.to_fixed(0)} °C")
  :power_cut => ("Cut the power", "Switches off the mains")
}

fn icon_for(upset: Upset) -> icons.Drawing {
  match upset {
    :open_door => icons.door_open
    :warm_food => icons.soup
    :heat_wave => icons.thermometer_sun
    :power_cut => icons.unplug
  }
}

pub view Controls(job: Job) {
  <div class="controls" tabindex="-1">
    if job.trial.is_running() {
      for upset in Upset.all {
        (label, effect) = wording(upset)
        <button
          class="small"
          aria-pressed={job.rig.is_upset_by(upset)}
          data-tip="{effect} for {words.duration(upset.minutes)}"
          on.click={session.upset(upset)}
        >
          <Icon name={icon_for(upset)}/>
          {label}
        </button>
      }
      <button class="small ghost setup" on.click={session.open(:setup)}>
        <Icon name={icons.thermometer}/>
        "Chamber setup"
      </button>
    } else {
      <WhatsNext chamber={job.chamber}/>
    }
  </div>
}

view WhatsNext(chamber: Size) {
  index = session.current.chambers[chamber].job else return
  occupant = session.current.jobs[index]

  if session.selected != :job(index) {
    <span class="muted">"This test is over, and chamber {chamber + 1} has moved on."</span>
    <button class="small" on.click={session.select(:job(index))}>
      "Go to {occupant.title()}"
      <Icon name={icons.arrow_right}/>
    </button>
  } else if session.current.waiting().is_empty() {
    <span class="muted">"This test is over, and no more fridges are waiting."</span>
  } else {
    <span class="muted">
      "This test is over. The chamber is being cleared for the next fridge."
    </span>
  }
}
