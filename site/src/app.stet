import widgets/tooltips { Tooltips }
import ./views/dish_panel { DishPanel }
import ./views/top_bar { TopBar }

view Page() {
  <div class="console dark">
    <TopBar/>
    <main class="panels">
      <DishPanel/>
    </main>
    <Tooltips/>
  </div>
}
