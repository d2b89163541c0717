// A closer look at any file.
import widgets/dialog
import ../state/shift
import ./downlink { FileDetail }

var opened: Int? = none

pub fn open(id: Int) { @opened = id }

pub view FileDialog() {
  if @opened is some(id) and shift.file(id) is some(file) {
    <dialog.Dialog aria-label={file.picture.title} on.close={@opened = none}>
      <div class="panel">
        <FileDetail file={file}/>
        <button on.click={@opened = none}>"Close"</button>
      </div>
    </dialog.Dialog>
  }
}
