// A report's photos. The server lists them only for its author and the head masons.
import icons { Icon }
import extra/zoomable { Zoomable }
import widgets/dialog
import ../../src/photos
import ../../src/sheets { ShownReport }
import ./signal

// A photo is fetched only when it's opened, since it may be several megabytes of mobile data.
pub view Photos(report: ShownReport) {
  var open_id = ""

  if not report.photo_ids.is_empty() {
    <div class="row">
      for i, id in report.photo_ids key id {
        <button class="small" on.click={@open_id = id}>
          <Icon name={icons.image}/>"Photo {i + 1}"
        </button>
      }
    </div>
  }
  if report.photo_ids.has(@open_id) {
    <Viewer report={report} id={@open_id} on.close={@open_id = ""}/>
  }
}

view Viewer(report: ShownReport, id: Text, on.close) {
  <dialog.Dialog class="viewer" aria-label="Photo" on.close={on.close()}>
    <div class="frame">
      <Zoomable label="Photo of the wall" fills={true}>
        <img src="/photos/{report.id}/{id}" alt="The wall, as {report.author} saw it"/>
      </Zoomable>
    </div>
    if signal.is_lost {
      <p class="alert warning">"No signal. A saved photo needs a connection."</p>
    }
    <p class="muted">"Only {report.author} and the head masons can see this."</p>
    <footer>
      if report.is_mine {
        <button
          class="ghost danger"
          on.click={
            signal.check()
            await Server.photos.remove(report.id, id)
          }
        >
          "Remove this photo"
        </button>
      }
      <button autofocus on.click={on.close()}>"Close"</button>
    </footer>
  </dialog.Dialog>
}
