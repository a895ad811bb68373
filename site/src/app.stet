import ./bench { Bench }
import ./chambers { Chambers }
import ./session
import ./top_bar { TopBar }

view Page() {
  <div class="console">
    <TopBar/>
    <Chambers/>
    <Bench job={session.current.jobs[session.selected]} key={session.selected}/>
  </div>
}
