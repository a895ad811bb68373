import widgets/tooltips
import ./bench { Bench }
import ./chambers { Chambers }
import ./session
import ./setup_dialog { SetupDialog }
import ./top_bar { TopBar }

view Page() {
  <div class="console">
    <TopBar/>
    <Chambers/>
    <Bench job={session.current.jobs[session.selected]} key={session.selected}/>
    if session.open_dialog == :setup {
      <SetupDialog job={session.current.jobs[session.selected]}/>
    }
    <tooltips.Tooltips/>
  </div>
}
