// Puts pictures on canvases. It is a port so that page tests can do without a real browser.
import browser
import ../rules/fleet { Satellite }
import ./imagery

pub port Darkroom {
  develop(canvas: HTMLCanvasElement, satellite: Satellite, seed: Int)
}

pub data Painter {}

pub Painter is Darkroom {
  fn develop(self, canvas: HTMLCanvasElement, satellite: Satellite, seed: Int) {
    pen = canvas.get_context("2d") else return
    pixels = imagery.paint(satellite, seed, canvas.width, canvas.height)
    pen.put_image_data(ImageData(pixels, canvas.width), 0, 0)
  }
}
