// A file's picture, with a tile over each piece that isn't on the ground.
import browser
import ../drawing/darkroom { Darkroom }
import ../rules/fleet { Picture }
import ../rules/recorder { Download }
import ../state/shift

// A large map numbers its missing pieces, so that they can be checked against a repeat request.
pub view PieceMap(file: Download, is_large: Bool = false) {
  live label = "{file.picture.title}: {file.received()} of {file.size()} pieces on the ground"

  <span class="piece-map" class.large={is_large} role="img" aria-label={@label}>
    if file.received() > 0 {
      <Photo picture={file.picture} width={if is_large { 420 } else { 135 }}/>
    }
    if not file.pieces.is_complete() {
      <span class="tiles columns-{file.picture.format.columns}">
        for at, piece in file.pieces.states key at {
          <span class="tile {piece.name}">
            if is_large and piece is :missing | :requested { "{at + 1}" }
          </span>
        }
      </span>
    }
  </span>
}

pub view Photo(picture: Picture, width: Size) {
  live seed = shift.tonight.number * 1000 + picture.id

  <canvas
    key={@seed}
    width={width}
    height={width * 2 / 3}
    on.mount={Darkroom.develop(element, picture.satellite, @seed)}
  ></canvas>
}

pub view Stars(picture: Picture) {
  <span class="stars" role="img" aria-label={Int(picture.stars).with_noun("star", "stars")}>
    {"★".repeat(picture.stars)}
  </span>
}
