import widgets/dialog { ConfirmDialog }
import widgets/tooltips { Tooltips }
import ./drawing/darkroom { Darkroom, Painter }
import ./views/downlink { Downlink }
import ./state/shift
import ./views/dawn_report { DawnReport }
import ./views/dish_panel { DishPanel }
import ./views/file_dialog { FileDialog }
import ./views/gallery { Gallery }
import ./views/passes { Passes }
import ./views/recorders { Recorders }
import ./views/station_log { StationLog }
import ./views/timeline { Timeline }
import ./views/top_bar { TopBar }

with Darkroom = Painter {}

view Page() {
  <div class="console dark">
    <TopBar/>
    <main class="panels">
      <DishPanel/>
      <Downlink/>
      <Passes/>
      <Timeline/>
      <Recorders/>
      <div class="records"><Gallery/><StationLog/></div>
    </main>
    <FileDialog/>
    if shift.is_over { <DawnReport/> }
    <ConfirmDialog/>
    <Tooltips/>
  </div>
}
