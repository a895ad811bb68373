// The page's title, and the controls for the whole lab.
import icons { Icon }
import ./session { Speed }
import ./words

pub view TopBar() {
  <header class="top-bar">
    <hgroup>
      <h1>"When the Fridge Has Settled"</h1>
      <p>"Each test runs until its cycles agree. Pick a chamber, upset it, or stop it too soon."</p>
    </hgroup>
    <div class="row">
      <b class="lab-time">{words.lab_time(session.current.minutes)}</b>
      <ClockControls/>
      <button on.click={session.open(:criteria)}>
        <Icon name={icons.sliders_horizontal}/>"Criteria"
      </button>
      <button class="open-log" on.click={session.open(:log)}>
        <Icon name={icons.folder_open}/>"Open a log"
      </button>
      <button
        class="icon"
        aria-label="How it works"
        data-tip="How it works"
        on.click={session.open(:help)}
      >
        <Icon name={icons.circle_question_mark}/>
      </button>
    </div>
  </header>
}

view ClockControls() {
  live is_done = session.current.is_done()

  <button class="play primary" disabled={@is_done} on.click={session.play_or_pause()}>
    if session.is_playing {
      <Icon name={icons.pause}/>"Pause"
    } else {
      <Icon name={icons.play}/>"Run"
    }
  </button>
  <button disabled={@is_done} on.click={session.skip_an_hour()}>"+1 h"</button>
  <div class="segmented" role="group" aria-label="Speed">
    for speed in Speed.all {
      <button aria-pressed={session.speed == speed} on.click={session.set_speed(speed)}>
        {speed.label}
      </button>
    }
  </div>
}
