import widgets/dialog
import widgets/shortcuts
import widgets/tooltips
import ./bench { JobBench, LogBench }
import ./chambers { Chambers }
import ./commands
import ./criteria_dialog { CriteriaDialog }
import ./help_dialog { HelpDialog }
import ./log_dialog { LogDialog }
import ./results { Results }
import ./session
import ./setup_dialog { SetupDialog }
import ./top_bar { TopBar }
import ./waiting_line { AllDone, WaitingLine }

// A new line throws the results away, so the engineer has to have agreed to it.
claim before session.start_new_line() { dialog.confirm returned true }

view Page() {
  var keys = shortcuts.Listener()

  <div
    class="console"
    on.keydown={if @keys.press(event, commands.all) is some(command) { commands.run(command) }}
  >
    <TopBar/>
    if session.current.is_done() { <AllDone/> }
    <Chambers/>
    match session.selected {
      :job(index) => <JobBench job={session.current.jobs[index]} key={index}/>
      :log(index) => <LogBench log={session.current.logs[index]} key={index}/>
    }
    <WaitingLine/>
    <Results/>
    match session.open_dialog {
      some(:setup) => if session.selected is :job(index) {
        <SetupDialog job={session.current.jobs[index]}/>
      }
      some(:criteria) => <CriteriaDialog/>
      some(:help) => <HelpDialog/>
      some(:log) => <LogDialog/>
      none => {}
    }
    <dialog.ConfirmDialog/>
    <tooltips.Tooltips/>
  </div>
}
