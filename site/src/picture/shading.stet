// Lays the night and the rings' shadows over the planet. They're worked out pixel by pixel on a
// small canvas, by the same rule as the climate, and stretched to fit.
import browser
import ../rules/sky { Light }
import ./camera { Projection }
import ./shapes { Pen }

const size = 256

// The veil reaches this many radii from the middle, to cover the peaks on the rim.
const reach = 1.2

// Even the night is light enough to play in.
const night_darkness = 0.68
const ring_darkness = 0.6

pub type Veil { canvas: OffscreenCanvas, image: ImageData }

pub fn Veil.new() -> Veil {
  Veil { canvas: OffscreenCanvas(size, size), image: ImageData(size, size) }
}

// The veil only darkens what has been drawn so far, so the planet has to be alone on the canvas.
pub fn Veil.draw(self, pen: Pen, projection: Projection, light: Light) {
  veil_pen = @canvas.get_context("2d") else return
  @image.data.update(pixels => paint(edit pixels, projection, light))
  veil_pen.put_image_data(@image, 0, 0)
  half = projection.radius * reach
  pen.global_composite_operation = :source_atop
  pen.draw_image(
    @canvas,
    projection.middle.x - half,
    projection.middle.y - half,
    half * 2.0,
    half * 2.0,
  )
  pen.global_composite_operation = :source_over
}

fn paint(edit pixels: [u8], projection: Projection, light: Light) {
  for row in 0..size {
    for column in 0..size {
      ground = projection.ground_at(offset(column), -offset(row))
      day = daylight(ground.dot(light.sun))
      shade = ring_darkness * (1.0 - light.past_rings(ground))

      // Dusk is tinged with purple.
      dusk = 4.0 * day * (1.0 - day)
      at = (row * size + column) * 4
      pixels[at] = byte(12.0 + 40.0 * dusk)
      pixels[at + 1] = 18
      pixels[at + 2] = 70
      pixels[at + 3] = byte(255.0 * night_darkness * (1.0 - day * (1.0 - shade)))
    }
  }

  soften(edit pixels, 1)
  soften(edit pixels, size)
}

// Blends each pixel's opacity with those a stride before and after it. Without this, the edge of a
// shadow would show as steps once it's stretched.
fn soften(edit pixels: [u8], stride: Int) {
  for pixel in stride..size * size - stride {
    (at, gap) = (pixel * 4 + 3, stride * 4)
    pixels[at] = u8((Int(pixels[at - gap]) + Int(pixels[at]) + Int(pixels[at + gap])) / 3)
  }
}

fn offset(pixel: Int) -> F64 { ((F64(pixel) + 0.5) / F64(size) * 2.0 - 1.0) * reach }

// Rises from 0 just after sunset to 1 under a high sun, quickly at first.
fn daylight(sun_height: F64) -> F64 {
  rest = 1.0 - ((sun_height + 0.12) / 0.85).clamp(0.0, 1.0)
  1.0 - rest * rest
}

fn byte(value: F64) -> u8 { u8(value.to_int_clamped(0, 255)) }
