// The photographs on the roll of film.
import json { Json }
import ./lake
import ./lighthouse
import ./owl
import ./pears
import ./woods

pub type Scene = lighthouse | woods | pears | lake | owl
pub Scene is Json

pub fn Scene.lightness(self, x: F64, y: F64) -> F64 {
  match self {
    :lighthouse => lighthouse.lightness(x, y)
    :woods => woods.lightness(x, y)
    :pears => pears.lightness(x, y)
    :lake => lake.lightness(x, y)
    :owl => owl.lightness(x, y)
  }
}

test "every scene runs from deep shadow to bright highlight, and not far beyond" {
  scene = Scene.all[each(0..5)]
  shades = List.filled_by(90 * 60, i => scene.lightness(F64(i % 90 * 10), F64(i / 90 * 10)))
  expect shades.all(shade => -0.1 < shade < 1.1)
  expect shades.count(shade => shade < 0.15) > 100
  expect shades.count(shade => shade > 0.8) > 30
}
