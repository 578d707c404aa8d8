// The picture of the lake. What lies still is on one canvas, and is painted only when it changes.
import browser
import ../paint/brush { camera_of, sharpness }
import ../paint/camera { Camera }
import ../paint/seabed { paint_seabed }
import ../rules/lake { Lake }
import ../state/game

pub view Stage() {
  <div class="stage">
    <canvas id="seabed" aria-hidden="true" on.mount={await keep_seabed_painted(element)}></canvas>
  </div>
}

fn keep_seabed_painted(canvas: HTMLCanvasElement) {
  pen = canvas.get_context("2d") else return
  var painted: (Camera, F64, Lake?)? = none
  loop {
    wanted = (camera_of(canvas), sharpness(), some(game.logbook.lake))
    if painted != wanted {
      paint_seabed(pen, wanted.0, wanted.2)
      painted = wanted
    }

    _ = await Window.next_frame()
  }
}
