// A closer look at any file.
import widgets/dialog
import ../state/shift
import ./downlink { FileDetail }

var opened: Int? = none

pub fn open(id: Int) { @opened = id }
pub fn close() { @opened = none }

pub view FileDialog() {
  if @opened is some(id) and shift.file(id) is some(file) {
    <dialog.Dialog aria-label={file.picture.title} on.close={close()}>
      <div class="panel">
        // The focus starts on the title, so that it is in view, and a held key requests nothing.
        <FileDetail file={file} takes_focus/>
        <button on.click={close()}>"Close"</button>
      </div>
    </dialog.Dialog>
  }
}
