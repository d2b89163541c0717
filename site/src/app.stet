import widgets/tooltips { Tooltips }
import ./views/top_bar { TopBar }

view Page() {
  <div class="console dark">
    <TopBar/>
    <Tooltips/>
  </div>
}
