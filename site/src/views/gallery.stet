// The pictures that are whole on the ground, with the newest first.
import ../state/shift
import ./file_dialog
import ./piece_map { Photo, Stars }

pub view Gallery() {
  live home = shift.station.pictures_home().reversed()

  <section class="panel gallery" aria-label="Pictures home">
    <header>
      <h2>"Pictures home"</h2>
      <p>"{shift.so_far.home} home and {shift.so_far.lost} lost so far"</p>
    </header>
    if @home.is_empty() {
      <p class="empty">"A picture appears here once every piece of it is on the ground."</p>
    }
    <ul>
      for picture in @home {
        <li>
          <button
            class="plain"
            aria-label="Open {picture.title}"
            on.click={file_dialog.open(picture.id)}
          >
            <span class="frame"><Photo picture={picture} width={135}/></span>
            <span class="caption">"{picture.title} " <Stars picture={picture}/></span>
          </button>
        </li>
      }
    </ul>
  </section>
}
