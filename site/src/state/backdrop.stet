// The picture that's being traced. It's kept in this browser, and isn't part of the drawing.
import browser
import storage
import widgets/toasts
import ../rules/bitmap { Bitmap, Placing }
import ./studio

const file_key = "picture/file"

// A larger picture is shown in full, but is read at this many pixels along its longer side.
const most_pixels = 1400

pub data Picture { file: File, bitmap: Frozen<Bitmap> }

pub var picture: Picture? = none
pub var percent_showing = 60

live saved_placing = storage.slot("placing", Placing {})
pub live placing = @saved_placing.value

live other_tabs = storage.watch("picture/", on.outside_change: restore())

task load { restore() }

action restore() {
  restart if running

  @picture = match await Storage.get_file(file_key) {
    :found(file) => await decode(file)
    :missing | :failed(_) => none
  }
}

pub action choose(file: File) {
  restart if running

  chosen = await decode(file)
    else return toasts.show("{Files.name(file)} couldn't be read as a picture.", kind: :error)

  restore.stop()
  place(Placing.fitted(chosen.bitmap, studio.drawing.paper))
  (@picture, @percent_showing) = (chosen, 60)
  if not await Storage.set_file(file_key, file) {
    toasts.show(
      "There's no room to keep the picture, so it will go when the page is closed.",
      kind: :warning,
    )
  }
}

pub action remove() {
  skip if running

  @picture = none
  _ = await Storage.set_file(file_key, none)
}

pub fn place(next: Placing) { @saved_placing.set(next) }
pub fn set_showing(percent: Int) { @percent_showing = percent }

fn decode(file: File) -> Picture? {
  image = await window.create_image_bitmap(file) catch _ { return none }
  longer = max(max(image.width, image.height), most_pixels)
  width = max(1, (image.width * most_pixels + longer / 2) / longer)
  height = max(1, (image.height * most_pixels + longer / 2) / longer)

  // A canvas shrinks by sampling, which can step right over a fine line. At twice the size its
  // samples are close enough not to, and halving that takes the mean of every four.
  scale = if longer > most_pixels { 2 } else { 1 }
  large = try white_canvas(width * scale, height * scale)
  large.draw_image(image, 0, 0, width * scale, height * scale)
  pen = try white_canvas(width, height)
  pen.draw_image(large.canvas, 0, 0, width, height)
  bytes = pen.get_image_data(0, 0, width, height).data.list()
  Picture { file, bitmap: Frozen.of(Bitmap { width, height, bytes }) }
}

// Where a picture is transparent, it counts as white paper.
fn white_canvas(width: Int, height: Int) -> OffscreenCanvasRenderingContext2D? {
  pen = try OffscreenCanvas(width, height).get_context("2d")
  pen.fill_style = "white"
  pen.fill_rect(0, 0, width, height)
  pen
}
