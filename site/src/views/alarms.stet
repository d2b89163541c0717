// Tells the operator when a picture or a save is lost, wherever on the page she is looking.
import widgets/toasts { ToastList }
import ../rules/fleet { Picture }
import ../state/shift

pub view Alarms() {
  var announced = shift.so_far.lost

  task announce_overflows {
    restart on shift.so_far.lost

    lost = shift.station.pictures_lost()
    if lost.size > @announced { toasts.show(describe(lost[@announced..]), kind: :warning) }
    @announced = lost.size
  }

  task announce_a_refused_save {
    if shift.was_refused {
      words = "The saved shift couldn't be opened, so this is a new one."
      toasts.show(words, kind: :warning, duration: 0s)
    }
  }

  <ToastList/>
}

fn describe(lost: [Picture]) -> Text {
  [picture] = lost else return "{lost.size} pictures were lost to full recorders."
  "{picture.satellite.title}'s recorder overflowed, and {picture.title} is lost."
}
