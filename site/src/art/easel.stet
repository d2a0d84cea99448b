// Gets the painter's pictures onto a canvas.
import browser
import worker
import ../rules/pose { Pose }
import ./camera { Camera }
import ./look { Look }
import ./net { net_columns }
import ./overlay { Overlay }
import ./painter { Sitting, portrait, unfolded }

pub type Pen = CanvasRenderingContext2D

pub fn paint_now(pen: Pen, sitting: Sitting, size: Size) {
  show_pixels(pen, portrait(sitting, size), size)
}

pub fn paint_aside(pen: Pen, sitting: Sitting, size: Size) {
  show_pixels(pen, await portrait_aside(sitting, size), size)
}

pub fn paint_png(sitting: Sitting, size: Size) -> Blob {
  canvas = OffscreenCanvas(size, size)
  pen = canvas.get_context("2d") else panic("a new canvas has a 2D context")
  pen.put_image_data(ImageData(await portrait_aside(sitting, size), size), 0, 0)
  await canvas.convert_to_blob()
}

// A large picture would hold up the page, so this paints it on another core if it can.
fn portrait_aside(sitting: Sitting, size: Size) -> List<u8> {
  await worker.run(() => portrait(sitting, size)) else portrait(sitting, size)
}

const net_face_size = 120

pub fn paint_net(pen: Pen, looks: List<Look>, overlay: Overlay, pose: Pose) {
  pixels = await worker.run(() => unfolded(looks, overlay, pose, net_face_size))
    else unfolded(looks, overlay, pose, net_face_size)
  show_pixels(pen, pixels, net_columns * net_face_size)
}

// The style sheet stretches the canvas, so its own size only sets how sharp it is.
fn show_pixels(pen: Pen, pixels: [u8], width: Size) {
  image = ImageData(pixels, width)
  if pen.canvas.width != width or pen.canvas.height != image.height {
    pen.canvas.width = width
    pen.canvas.height = image.height
  }

  pen.put_image_data(image, 0, 0)
}
