// A closer look at any file.
import widgets/dialog
import ../state/shift
import ./dialog_title { DialogTitle }
import ./downlink { FileDetail, FileName }

var opened: Int? = none

pub fn open(id: Int) { @opened = id }
pub fn close() { @opened = none }

pub view FileDialog() {
  if @opened is some(id) and shift.file(id) is some(file) {
    <dialog.Dialog aria-label={file.picture.title} on.close={close()}>
      <div class="panel">
        <FileDetail file={file}>
          view title() { <DialogTitle><FileName file={file}/></DialogTitle> }
        </FileDetail>
        <button on.click={close()}>"Close"</button>
      </div>
    </dialog.Dialog>
  }
}
