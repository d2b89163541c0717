import widgets/dialog { ConfirmDialog }
import widgets/tooltips { Tooltips }
import ./drawing/darkroom { Darkroom, Painter }
import ./rules/recorder { Recorder }
import ./rules/station { Station }
import ./views/downlink { Downlink }
import ./state/choosing
import ./state/commands
import ./state/shift
import ./views/alarms { Alarms }
import ./views/help { Help }
import ./views/dawn_report { DawnReport }
import ./views/dish_panel { DishPanel }
import ./views/file_dialog { FileDialog }
import ./views/gallery { Gallery }
import ./views/handover_list { HandoverList }
import ./views/passes { Passes }
import ./views/recorders { Recorders }
import ./views/station_log { StationLog }
import ./views/timeline { Timeline }
import ./views/top_bar { TopBar }

with Darkroom = Painter {}

// Pieces are sent and requested, and files are moved, only in the functions whose claims say how.
claim never uses Recorder.send except [Station.listen]
claim never uses Recorder.request_automatically except [Station.request_automatically]
claim never uses Recorder.request_for_operator except [Station.request_for_operator]
claim never uses Recorder.reorder except [Station.obey]

view Page() {
  <div class="console dark" on.keydown={commands.press(event)}>
    <TopBar/>
    <main class="panels">
      <DishPanel/>
      <Downlink/>
      <Passes/>
      <Timeline/>
      <Recorders/>
      <div class="records"><Gallery/><StationLog/></div>
    </main>
    <FileDialog/>
    if choosing.pass_id is some(id) { <HandoverList pass={shift.tonight.passes[id]}/> }
    if shift.is_over { <DawnReport/> }
    if commands.shows_help { <Help/> }
    <ConfirmDialog/>
    <Alarms/>
    <Tooltips/>
  </div>
}
