import widgets/tooltips
import ./bench { Bench }
import ./chambers { Chambers }
import ./criteria_dialog { CriteriaDialog }
import ./results { Results }
import ./session
import ./setup_dialog { SetupDialog }
import ./top_bar { TopBar }

view Page() {
  <div class="console">
    <TopBar/>
    <Chambers/>
    <Bench job={session.current.jobs[session.selected]} key={session.selected}/>
    <Results/>
    match session.open_dialog {
      some(:setup) => <SetupDialog job={session.current.jobs[session.selected]}/>
      some(:criteria) => <CriteriaDialog/>
      none => {}
    }
    <tooltips.Tooltips/>
  </div>
}
