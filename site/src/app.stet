import ./chambers { Chambers }
import ./top_bar { TopBar }

view Page() {
  <div class="console">
    <TopBar/>
    <Chambers/>
  </div>
}
