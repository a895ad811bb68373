// The fridges that are waiting for a chamber.
import widgets/dialog
import ./fridge_picture { FridgePicture }
import ./session

action ask_for_new_line() {
  skip if running

  detail = "The running tests and the results are thrown away. Your criteria and setups are kept."
  if await dialog.confirm(
    "Start a new line?",
    detail: detail,
    accept: "Start over",
    is_destructive: true,
  ) {
    session.start_new_line()
  }
}

pub view WaitingLine() {
  live waiting = session.current.waiting().list()

  <section class="panel line">
    <header>
      <h2>"The line"</h2>
      <span class="count muted">
        if @waiting.first() is some(next) {
          "{@waiting.size} waiting. Next is {next.model.title} #{next.number}."
        } else {
          "No fridges are waiting."
        }
      </span>
      <button class="small end" on.click={ask_for_new_line()}>"Start a new line"</button>
    </header>
    <ol aria-label="Waiting fridges" tabindex="0">
      for unit in @waiting key unit.number {
        <li>
          <FridgePicture model={unit.model}/>
          <small>"{unit.model.title} "</small>
          <small>"#{unit.number}"</small>
        </li>
      }
    </ol>
  </section>
}

pub view AllDone() {
  <div class="done row" role="status">
    <b>"All {session.current.units.size} fridges have been through the lab."</b>
    "Their results are below. Would other criteria have been quicker, or closer?"
    <button class="small end" on.click={ask_for_new_line()}>"Test another line"</button>
  </div>
}
