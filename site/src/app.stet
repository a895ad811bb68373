import widgets/dialog
import widgets/shortcuts
import widgets/tooltips
import ./bench { JobBench }
import ./chambers { Chambers }
import ./commands
import ./criteria_dialog { CriteriaDialog }
import ./help_dialog { HelpDialog }
import ./results { Results }
import ./session
import ./setup_dialog { SetupDialog }
import ./top_bar { TopBar }
import ./waiting_line { AllDone, WaitingLine }

// A new line throws the results away, so the engineer has to have agreed to it.
claim before session.start_new_line() { dialog.confirm returned true }

view Page() {
  var keys = shortcuts.Listener()

  <div
    class="console"
    on.keydown={if @keys.press(event, commands.all) is some(command) { commands.run(command) }}
  >
    <TopBar/>
    if session.current.is_done() { <AllDone/> }
    <Chambers/>
    <JobBench job={session.current.jobs[session.selected]} key={session.selected}/>
    <WaitingLine/>
    <Results/>
    match session.open_dialog {
      some(:setup) => <SetupDialog job={session.current.jobs[session.selected]}/>
      some(:criteria) => <CriteriaDialog/>
      some(:help) => <HelpDialog/>
      none => {}
    }
    <dialog.ConfirmDialog/>
    <tooltips.Tooltips/>
  </div>
}
