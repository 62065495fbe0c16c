import test_tabs { BoundingBox, BrowserTab, css, wait }
import ../helpers { look_at, open_on, places, store_work }
import ../model { away_from_circles }
import ../rules/assignment { Assignment }
import ../rules/card { Card }
import ../rules/easel { Patch }
import ../rules/enlarger { Aperture, Exposure, Filter, total_light }
import ../rules/latent
import ../rules/negative
import ../rules/paper_box { Step }
import ../saves
import ../sheets { Sheet, circle, lighthouse_base }

fn labels(piece: Paper) -> List<Text> {
  bands.of(piece).map(band => label_of(band.totals, piece).join(", "))
}

test "a band in a raised card's soft shadow is labeled with the light that it really had" {
  base = Exposure { aperture: :f8, filter: :grade_3, seconds: 12 }
  burn = Exposure { ..base, tool: :card(Card { side: :top, reach: 9, is_raised: true }) }
  expect labels(Paper { cut: :strip(7), exposures: [base, burn] }) == ["16 s", "22 s"]

  edge = Exposure { ..base, tool: :card(Card { side: :left, reach: 1, is_raised: true }) }
  expect labels(Paper { cut: :strip(7), exposures: [edge] }) == ["4.5 s", "12 s"]
}

test "printing at a label's time gives the light at its band's middle, to a tenth of a second" (
  piece: Paper,
) {
  for band in bands.of(piece) {
    middle = Patch { x: (band.left + band.right) * 45 / 2, y: (band.top + band.bottom) * 15 }
    for exposure in piece.exposures {
      setting = (exposure.aperture, exposure.filter)
      alike = piece.exposures.filter(other => (other.aperture, other.filter) == setting)
      a_second = Exposure { ..exposure, seconds: 1, tool: :card(Card {}) }.light_at(middle, :middle)
      seconds = F64(total_light(away_from_circles(alike), middle, :middle)) / F64(a_second)
      lines = band.totals.filter(total => (total.aperture, total.filter) == setting)
      labeled =
        lines.sum(total => describe(total, piece).cut(' ').0.to_float() else panic("no time"))
      expect (labeled - seconds).abs() < 0.051
    }
  }
}

// A band hides whatever part of its label doesn't fit.
fn expect_whole_labels(piece: Paper) {
  steps = [Step.take_out(piece.cut)] + piece.exposures.map(exposure => Step.expose(exposure))
  tab = open_on(saves.after(steps))
  for width in [360, 1280] {
    tab.resize(width, 800)
    wait(100ms)
    cells = tab.bounding_boxes(css(".tally li"))
    for i, label in tab.bounding_boxes(css(".tally .label")) {
      expect label.width <= cells[i].width and label.height <= cells[i].height
    }
  }
}

test "on a phone, a strip with two lens openings and two filters shows its times" with test_tabs {
  set_time_limit(2m)
  first = Exposure { aperture: :f5_6, filter: :grade_2, seconds: 14 }
  second = Exposure { aperture: :f8, filter: :grade_3, seconds: 4, tool: :card(Card { reach: 4 }) }
  expect_whole_labels(Paper { cut: :strip(7), exposures: [first, second] })
}

test "every label fits its band, however small that is and however much it has had" with test_tabs {
  set_time_limit(2m)
  (across, down, settings) = (each(1, 2, 5), each(2, 20), each(1, 4))
  cards = List.filled_by(20 / across, i => Card { side: :left, reach: i * across })
    + List.filled_by(20 / down, i => Card { side: :top, reach: i * down, is_raised: true })
  exposures = List.filled_by(cards.size, i => Exposure {
    aperture: Aperture.all[i % settings],
    filter: Filter.all[i % settings],
    seconds: 14,
    tool: :card(cards[i]),
  })

  expect_whole_labels(Paper { cut: :sheet, exposures })
}

fn center_labels(piece: Paper) -> List<Text> {
  bands.centers(piece).map(center => label_of(bands.totals_at(piece, center), piece).join(", "))
}

test "a center has one label with all that it really had, if it's on the paper or its edge" {
  exposures: List<Exposure> = [
    Exposure { ..lighthouse_base, tool: :wand(circle(:small, 50, 35)) },
    Exposure { ..lighthouse_base, seconds: 3, tool: :hole(circle(:large, 50, 35)) },
    Exposure { ..lighthouse_base, seconds: 5, tool: :hole(circle(:small, 60, 35)) },
    Exposure { ..lighthouse_base, seconds: 2, tool: :hole(circle(:small, 100, 65)) },
    Exposure { ..lighthouse_base, seconds: 1, tool: :wand(circle(:small, 0, 70)) },
  ]

  // The first two centers are each on the rim of the other's small tool.
  expect center_labels(Paper { cut: :sheet, exposures }) == ["6.5 s", "16 s", "17 s", "14 s"]
  expect center_labels(Paper { cut: :strip(7), exposures }) == ["6.5 s", "16 s", "17 s"]
  expect labels(Paper { cut: :sheet, exposures }) == ["15 s"]
  expect center_labels(Paper { cut: :sheet, exposures: exposures[..1] }) == ["0 s"]
}

fn is_inside(inner: BoundingBox, outer: BoundingBox) -> Bool {
  outer.x <= inner.x
    and inner.x + inner.width <= outer.x + outer.width
    and outer.y <= inner.y
    and inner.y + inner.height <= outer.y + outer.height
}

// `paper` is the picture that they lie on.
fn expect_clear_centers(tab: BrowserTab, paper_box: Str) {
  for width in [1280, 640, 390, 320] {
    tab.resize(width, 800)
    wait(100ms)
    markings = tab.bounding_boxes(css(".label, .name, .callout, .callout span"))
    for label in tab.bounding_boxes(css(".center span")) {
      expect is_inside(label, tab.bounding_box(paper_box))
      expect markings.count(other => other.overlaps(label)) == 1
    }

    for mark in tab.bounding_boxes(css(".center")) {
      expect not tab.bounding_boxes(css(".label, .name")).any(label => label.overlaps(mark))
    }
  }
}

test "a hole in the corner outlines seven parts, and its label shows whole" with test_tabs {
  set_time_limit(2m)
  tab = look_at([
    Sheet(:lighthouse, [
      lighthouse_base,
      Exposure { ..lighthouse_base, tool: :hole(circle(:small, 0, 0)) },
    ]),
  ])
  expect places(tab, css(".part.too-dark"))
    == [(0, 0), (1, 0), (0, 1), (1, 1), (0, 2), (1, 2), (0, 3)]
  expect tab.texts(css(".name")) == ["Too dark"] and tab.count(css(".too-pale")) == 0
  expect tab.has_text(css(".blamed p"), "parts of the print are too dark")
  expect tab.texts(css(".tally li, .center")) == ["14 s", "28 s"]
  expect_clear_centers(tab, css("canvas[aria-label='Your print']"))
  tab.click("Markings")
  expect tab.count(css(".center")) == 0
}

test "centers' labels are whole and clear, on the board and on the easel" with test_tabs {
  set_time_limit(2m)

  // These lie on the sheet's label, by a ring, side by side, and on edges.
  (cut, spots) = each(
    (paper.Cut.sheet, [(50, 95), (55, 30), (100, 100), (20, 50), (25, 50)]),
    (paper.Cut.strip(7), [(50, 60), (0, 35), (100, 65), (20, 50), (80, 45)]),
  )

  wands = spots.map(((across, down)) => Exposure {
    ..lighthouse_base,
    tool: :wand(circle(:small, across, down)),
  })

  sheet = Sheet(:lighthouse, wands)
  tab = look_at([sheet], cut: cut)
  expect tab.count(css(".center")) == 5
  expect_clear_centers(tab, css("canvas[aria-label='Your print']"))

  store_work(tab, saves.after(sheet.steps(cut: cut)[..6]))
  wait(1s)
  expect_clear_centers(tab, css(".easel .paper"))
  baseboard = tab.bounding_box(css(".track"))
  for i, mark in tab.bounding_boxes(css(".center")) {
    expect (
      mark.x + mark.width / 2.0 - baseboard.x - baseboard.width * F64(spots[i].0) / 100.0
    ).abs() < 1.0
    expect (
      mark.y + mark.height / 2.0 - baseboard.y - baseboard.height * F64(spots[i].1) / 100.0
    ).abs() < 1.0
  }
}

test "other tools can make the owl's very target, and two on one center share a label" {
  base = sheets.owl_base
  piece = Paper {
    cut: :sheet,
    exposures: [
      Exposure { ..base, seconds: 16, tool: :wand(circle(:medium, 30, 55)) },
      Exposure { ..base, tool: :hole(circle(:medium, 30, 55)) },
      Exposure { ..base, aperture: :f5_6, tool: :hole(circle(:small, 75, 30)) },
    ],
  }

  job = Assignment { scene: :owl, frame: :first }
  film = negative.draw(job)
  expect latent.image(piece, film) == latent.image(job.target().paper, film)
  expect labels(piece) == ["16 s f/8"]
    and center_labels(piece) == ["8 s f/8", "16 s f/8, 8 s f/5.6"]
}

test "a strip across the moon has the target's tones, and no label for the owl" {
  sheet = sheets.timed_owl(8, 8, 16)
  strip = Paper { cut: :strip(3), exposures: sheet.exposures }
  film = negative.draw(sheet.job)
  expect latent.image(strip, film)
    == latent.image(sheet.job.target().paper, film)[90 * 900..270 * 900]
  expect labels(strip) == ["16 s"] and center_labels(strip) == ["32 s"]
}
