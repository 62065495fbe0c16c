// Canvases that show a print or a negative.
import browser
import ../rules/easel { width }
import ../rules/emulsion { BathTime, Clearness, black, grains_per_patch }
import ../rules/latent
import ../rules/paper { Paper }

// A piece of paper, as it looks after `bath` seconds in the developer.
pub view PrintPicture(piece: Paper, bath: BathTime, film: List<Clearness>, label: Str) {
  live struck = latent.image(piece, film)
  live grays =
    List.filled_by(grains_per_patch + 1, grains => gray_of(emulsion.develop(grains, bath)))

  <Picture values={@struck} grays={@grays} label={label}/>
}

// The negative, as the enlarger throws it on the easel. Eyes adjust to its brightest part.
pub view NegativePicture(film: List<Clearness>) {
  live clearest = Int(film.max() else 1)
  live grays = List.filled_by(@clearest + 1, clearness => {
    u8((255.0 * (F64(clearness) / F64(@clearest)).pow(0.55)).to_int_clamped(0, 255))
  })

  <Picture values={film} grays={@grays} label="The negative, projected on the easel"/>
}

// Bare paper isn't quite white, and silver isn't quite black.
pub fn gray_of(tone: emulsion.Tone) -> u8 { u8(250 - tone * 242 / black) }

// Each of `values` is a pixel, and is an index into `grays`.
view Picture(values: List<u16>, grays: List<u8>, label: Str) {
  var pen: CanvasRenderingContext2D? = none

  task repaint {
    restart on values, grays, @pen is none

    if @pen is some(pen) { paint(pen, values, grays) }
  }

  <canvas
    width={width}
    height={values.size / width}
    role="img"
    aria-label={label}
    on.mount={@pen = element.get_context("2d")}
  ></canvas>
}

fn paint(pen: CanvasRenderingContext2D, values: [u16], grays: [u8]) {
  image = ImageData(width, values.size / width)
  image.data.update((edit bytes) => {
    for i, value in values {
      gray = grays[value]
      bytes[4 * i] = gray
      bytes[4 * i + 1] = gray
      bytes[4 * i + 2] = gray
      bytes[4 * i + 3] = 255
    }
  })

  pen.put_image_data(image, 0, 0)
}
