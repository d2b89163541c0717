// Starting a night again, or going on to another.
import icons { Icon }
import widgets/dialog
import widgets/menus { Menu, MenuItem }
import ../rules/night { last_night }
import ../state/browsing
import ../state/playback
import ../state/shift
import ./file_dialog
import ./station_log

pub fn begin(number: Int) {
  shift.begin(number)
  browsing.follow_the_clock()
  file_dialog.close()
  station_log.turn_to_the_newest()
  playback.set_playing(true)
}

action ask_and_begin(number: Int) {
  skip if running

  // The question covers the Pause button, so the clock waits for the answer.
  was_playing = playback.is_playing
  playback.set_playing(false)
  if shift.is_over
      or await dialog.confirm(
        "Leave this shift?",
        detail: "Its pictures and score won't be kept.",
        accept: "Start night {number}",
      ) {
    begin(number)
  } else {
    playback.set_playing(was_playing)
  }
}

pub view NightMenu() {
  live number = shift.tonight.number

  <Menu>
    view label() { "Night {@number}" <Icon name={icons.chevron_down}/> }
    <MenuItem on.click={ask_and_begin(@number)}>"Start this night again"</MenuItem>
    <MenuItem disabled={@number == last_night} on.click={ask_and_begin(@number + 1)}>
      "Next night"
    </MenuItem>
    <MenuItem disabled={@number == 1} on.click={ask_and_begin(@number - 1)}>
      "Previous night"
    </MenuItem>
  </Menu>
}
