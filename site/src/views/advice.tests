import ../model { away_from_circles, block, parts_too }
import ../rules/assignment { Assignment }
import ../rules/card { Card }
import ../rules/easel { Patch, Side }
import ../rules/enlarger { Exposure, Filter, Seconds, total_light }
import ../rules/tool { Circle, Tool }
import ../scenes/scene { Scene }
import ../sheets { Sheet, burned_lake, circle, lighthouse_base, owl_base, shaded, timed_owl }

const less = "Give that a smaller share of the light."
const more = "Give that a larger share of the light."
const check_tools = "Check each tool's place and size."
const both = "some areas are too pale and others too dark. Check where the card's edge lay, and raise the card to soften it."

test "bad shading is placed where it lies, or not at all" {
  (sheet, complaint) = each(
    (burned_lake(45), "the band from 40% to 60% of the way down is too dark. {less}"),
    (burned_lake(50), "the band from 50% to 55% of the way down is too dark. {less}"),
    (burned_lake(70), "the band from 40% to 45% of the way down is too pale. {more}"),
    (sheets.straight_lake(), "the band from 0% to 45% of the way down is too pale. {more}"),
    (
      sheets.pears_with_a_dark_middle(),
      "the band from 40% to 60% of the way across is too dark. {less}",
    ),
    (sheets.lighthouse_with_dark_ends(), "parts of the print are too dark. {less}"),
    (burned_lake(30, burn: 5), "{both}"),
  )

  found = sheet.judged()
  expect verdict(found) == "Exposure was to blame."
  expect explain(found, :exposure)
    == "The midtone had about the right amount of light. Compared with it, {complaint}"
}

test "a card within a notch of the target's gets no complaint" {
  sheet = burned_lake(each(55, 60, 65))
  found = sheet.judged()
  expect verdict(found) == "That's a match. Frame it."
  expect explain(found, :exposure) == "The midtone had about the right amount of light."
}

test "when small errors add up, the spot that's furthest out is named" {
  base = Exposure { ..lighthouse_base, seconds: 10 }
  dodged = Exposure {
    ..base,
    seconds: 3,
    tool: :card(Card { side: :right, reach: 8, is_raised: true }),
  }

  (sheet, complaint) = each(
    (
      burned_lake(70, base: 11, burn: 17),
      "highlight is 13 points darker than the target's, so give it a little less",
    ),
    (
      burned_lake(70, base: 11, burn: 15),
      "highlight is 10 points darker than the target's, so give it a little less",
    ),
    (
      Sheet(:lighthouse, [base, dodged]),
      "shadow is 11 points paler than the target's, so give it a little more",
    ),
  )

  found = sheet.judged()
  expect verdict(found) == "Exposure was to blame."
  expect explain(found, :exposure)
    == "The midtone had about the right amount of light. But small errors add up. Fully developed, the {complaint} light."
}

test "a print that's far out away from the three spots is told of its worst spot" {
  (sheet, complaint) = each(
    (
      sheets.lighthouse_with_a_seam(),
      "14 points darker than the target's, so give it a little less",
    ),
    (sheets.lake_with_a_seam(), "17 points darker than the target's, so give it a little less"),
    (burned_lake(60, burn: 15), "11 points darker than the target's, so give it a little less"),
    (burned_lake(60, burn: 6), "11 points paler than the target's, so give it a little more"),
  )

  found = sheet.judged()
  expect verdict(found) == "Exposure was to blame."
  expect explain(found, :exposure)
    == "The midtone had about the right amount of light. But small errors add up. Fully developed, the worst spot is {complaint} light."
}

test "a print that's at most 9 points out all over is a match" {
  sheet = each(
    sheets.straight_lighthouse(16),
    lighthouse_with([:wand(circle(:large, 50, 50)), :hole(circle(:large, 50, 50))]),
    burned_lake(60, burn: 7),
    burned_lake(60, burn: 14),
    Sheet {
      job: Assignment { scene: :woods, frame: :third },
      exposures: [Exposure { aperture: :f11, filter: :grade_4, seconds: 7 }],
    },
  )

  expect verdict(sheet.judged()) == "That's a match. Frame it."
}

test "the right time through the wrong mixture of filters is blamed on contrast" {
  soft = Exposure { aperture: :f8, filter: :grade_0, seconds: 5 }
  hard = Exposure { ..soft, filter: :grade_5 }
  held = Card { side: :bottom, reach: 12, is_raised: true }
  sheet = Sheet(:lake, [
    soft,
    hard,
    Exposure { ..soft, tool: :card(held) },
    Exposure { ..hard, tool: :card(held) },
  ])
  found = sheet.judged()
  expect verdict(found) == "Contrast was to blame."
  expect explain(found, :exposure) == "The midtone had about the right amount of light."
  expect explain(found, :contrast)
    == "These filters don't mix to quite the right grade. Fully developed, the highlight is 10 points darker than the target's, so try a single filter."
}

test "a worst spot that's due to the filters is blamed on contrast" {
  soft = Exposure { aperture: :f8, filter: :grade_0, seconds: 10 }
  sheet = Sheet(:lighthouse, [soft, Exposure { ..soft, filter: :grade_5, seconds: 4 }])
  found = sheet.judged()
  expect verdict(found) == "Contrast was to blame."
  expect explain(found, :contrast)
    == "These filters don't mix to quite the right grade. Fully developed, the worst spot is 10 points darker than the target's, so try a single filter."
}

const right_light = "The midtone had about the right amount of light."

test "the owl and the moon each get a sentence if they're outlined, and the owl's comes first" {
  cases: List<(Sheet, List<Text>)> = [
    (
      timed_owl(16, 0, 0),
      [
        "owl had about 1 stop too much light, so hold it back more",
        "moon had about 1 stop too little light, so burn it in more",
      ],
    ),
    (
      timed_owl(5, 11, 48),
      [
        "owl had about ⅔ of a stop too little light, so hold it back less",
        "moon had about 1 stop too much light, so burn it in less",
      ],
    ),
    (timed_owl(0, 16, 16), ["owl had hardly any light, so hold it back less"]),
    (timed_owl(8, 8, 8), ["moon had about ⅓ of a stop too little light, so burn it in more"]),
    (timed_owl(8, 8, 4), ["moon had about ⅔ of a stop too little light, so burn it in more"]),
  ]

  for (sheet, complaints) in cases {
    found = sheet.judged()
    expect verdict(found) == "Exposure was to blame."
    expect explain(found, :exposure)
      == right_light + complaints.map(said => " Compared with the midtone, the {said}.").join("")
  }
}

test "a subject had hardly any light just when it had under 5% of its share" {
  said = [4, 5].map(percent => about_subject(SubjectFault { subject: :moon, percent }))
  expect said == [
    " Compared with the midtone, the moon had hardly any light, so burn it in more.",
    " Compared with the midtone, the moon had about 4⅓ stops too little light, so burn it in more.",
  ]
}

test "neither subject is named when all the times are doubled, or the midtone had no light" {
  (sheet, complaint) = each(
    (
      timed_owl(16, 16, 32),
      "The midtone had about 1 stop too much light. Halving the time takes off a stop.",
    ),
    (timed_owl(0, 0, 16), "Hardly any light reached the midtone. Check the tool and the lens."),
  )

  found = sheet.judged()
  expect explain(found, :exposure) == complaint
  expect found.compared.too_pale().is_empty() and found.compared.too_dark().is_empty()
}

fn owl_burned_by(burn: Exposure) -> Sheet { Sheet(:owl, timed_owl(8, 8, 0).exposures + [burn]) }

test "with a round tool, or on the owl's negative, it's the tools that are to be checked" {
  sheet = each(
    owl_burned_by(Exposure { ..owl_base, seconds: 16, tool: :hole(circle(:small, 75, 20)) }),
    Sheet(:lighthouse, [
      Exposure { ..lighthouse_base, tool: :wand(circle(:small, 10, 10)) },
      Exposure { ..lighthouse_base, seconds: 7, tool: :hole(circle(:small, 90, 90)) },
    ]),
    // The card alone gives the owl and the moon their times.
    Sheet(:owl, [
      owl_base,
      Exposure { ..owl_base, tool: :card(Card { side: :left, reach: 8 }) },
      Exposure { ..owl_base, seconds: 16, tool: :card(Card { side: :left, reach: 14 }) },
    ]),
  )

  expect explain(sheet.judged(), :exposure)
    == "{right_light} Compared with it, some areas are too pale and others too dark. Check each tool's place and size."
}

fn under_a_tool(miss: Str) -> Text {
  "The midtone had too {miss} light only because a round tool lay over it. Check each tool's place and size before you change a time."
}

const over_the_sky = circle(:small, 50, 40)

fn lighthouse_with(tools: [Tool]) -> Sheet {
  Sheet(:lighthouse, tools.map(held => Exposure { ..lighthouse_base, tool: held }))
}

test "a round tool that's all that spoiled the midtone is all that's spoken of" {
  (sheet, miss) = each(
    (sheets.owl_with(wand: circle(:medium, 50, 50)), "little"),
    (sheets.owl_with(hole: circle(:medium, 50, 50)), "much"),
    (lighthouse_with([:card(Card {}), :hole(over_the_sky)]), "much"),
    (lighthouse_with([:wand(circle(:medium, 50, 30))]), "little"),
  )

  found = sheet.judged()
  expect verdict(found) == "Exposure was to blame."
  expect explain(found, :exposure) == under_a_tool(miss)
  expect found.compared.too_pale().is_empty() and found.compared.too_dark().is_empty()
}

test "a tool that's only the wrong size gets a word about its size" {
  (sheet, complaint) = each(
    (sheets.owl_with(hole: circle(:medium, 75, 30)), "dark. {less}"),
    (sheets.owl_with(wand: circle(:small, 30, 55)), "dark. {less}"),
    (sheets.owl_with(wand: circle(:large, 30, 55)), "pale. {more}"),
  )

  expect explain(sheet.judged(), :exposure)
    == "{right_light} Compared with it, parts of the print are too {complaint} {check_tools}"
}

test "a midtone that would be wrong without the hole over it keeps its outline and its stops" {
  sheet = lighthouse_with([:card(Card {}), :card(Card {}), :hole(over_the_sky)])
  found = sheet.judged()
  expect not found.compared.too_pale().is_empty()
  expect explain(found, :exposure)
    == "The midtone had about 1⅔ stops too much light. Halving the time takes off a stop. Compared with it, parts of the print are too pale. {more} {check_tools}"
}

fn is_within_the_limit(exposures: [Exposure], job: Assignment) -> Bool {
  midtone = job.spots().midtone.patch
  given = total_light(exposures, midtone, :middle)
  wanted = total_light(job.target().paper.exposures, midtone, :middle)
  87 * wanted <= 100 * given < 116 * wanted
}

test "wherever the round tools lay, a time is to be changed just when it would be wrong anyway" (
  job: Assignment,
  wand: Circle,
  hole: Circle,
  burn: Seconds,
) {
  // The wand's time is taken off the recipe's first exposure, give or take up to two seconds.
  recipe = job.target().paper.exposures
  dodge = job.base().seconds / 2
  for extra in -2..=2 {
    exposures = recipe[1..] + [
      Exposure { ..job.base(), seconds: job.base().seconds - dodge + extra },
      Exposure { ..job.base(), seconds: dodge, tool: :wand(wand) },
      Exposure { ..job.base(), seconds: burn, tool: :hole(hole) },
    ]

    sheet = Sheet { job, exposures }
    found = sheet.judged()
    said = explain(found, :exposure)
    if is_within_the_limit(exposures, job) {
      expect said.starts_with(right_light)
    } else if is_within_the_limit(away_from_circles(exposures), job) {
      expect said
        == under_a_tool(if found.compared.light_percent < 100 { "little" } else { "much" })
      expect found.blames(:exposure)
        and found.compared.too_pale().is_empty()
        and found.compared.too_dark().is_empty()
    } else {
      expect said.contains("the time") and not said.contains("only because")
      expect found.compared.too_pale().size == parts_too(sheet, "pale").size
      expect found.compared.too_dark().size == parts_too(sheet, "dark").size
    }
  }
}

test "a wand and a hole that make up for each other over the midtone are a match" {
  sheet = lighthouse_with([:hole(over_the_sky), :wand(over_the_sky)])
  found = sheet.judged()
  expect verdict(found) == "That's a match. Frame it." and explain(found, :exposure) == right_light
}

test "a moon that's burned in through a hard filter is blamed on contrast alone" {
  sheet = owl_burned_by(Exposure {
    ..owl_base,
    filter: :grade_5,
    seconds: 16,
    tool: :hole(circle(:small, 75, 30)),
  })

  found = sheet.judged()
  expect verdict(found) == "Contrast was to blame."
  expect explain(found, :contrast) == uneven("right", "2 grades too hard")
}

test "whatever the exposures, a subject is named just when its part is outlined, with the cure" (
  subject: Scene,
  exposures: List<Exposure>,
) {
  for sheet in [Sheet(:owl, exposures), Sheet(subject, exposures)] {
    said = explain(sheet.judged(), :exposure)
    for (fault, part, cure) in [
      ("dark", (6, 11), "hold it back more"),
      ("pale", (6, 11), "hold it back less"),
      ("pale", (15, 6), "burn it in more"),
      ("dark", (15, 6), "burn it in less"),
    ] {
      expect said.contains(cure) == (sheet.job.scene == :owl and parts_too(sheet, fault).has(part))
    }

    expect not (said.contains("Compared with the midtone") and said.contains("Compared with it"))
  }
}

// Tries every band that there is.
fn model_place(faulty: [(Int, Int)]) -> Text {
  for from in 0..20 {
    for to in from + 1..=20 {
      if to - from == 20 or faulty.size != 20 * (to - from) { continue }
      band = "the band from {from * 5}% to {to * 5}% of the way"
      if faulty == block(0, 20, from, to) { return "{band} down is" }
      if faulty == block(from, to, 0, 20) { return "{band} across is" }
    }
  }

  "parts of the print are"
}

fn expect_true_complaint(sheet: Sheet) {
  (pale, dark) = (parts_too(sheet, "pale"), parts_too(sheet, "dark"))
  has_tools = sheet.job.scene == :owl or sheet.exposures.any(it => it.tool is :wand(_) | :hole(_))
  reminder: Text = if has_tools { " {check_tools}" } else { "" }
  wanted: Text = match (pale.is_empty(), dark.is_empty()) {
    (true, true) => ""
    (false, true) => "{model_place(pale)} too pale. {more}{reminder}"
    (true, false) => "{model_place(dark)} too dark. {less}{reminder}"
    (false, false) if has_tools => "some areas are too pale and others too dark. {check_tools}"
    (false, false) => both
  }

  // An owl or a moon that's outlined takes the place of these words.
  has_subject = sheet.job.scene == :owl and (pale + dark).any(part => part is (6, 11) | (15, 6))
  said = explain(sheet.judged(), :exposure)
  expect (said.cut_text(" Compared with it, ").1 else "") == if has_subject { "" } else { wanted }
}

test "wherever one card lay, a place is named just when it's all that's wrong" {
  (subject, side) = (each(Scene.lake, Scene.lighthouse), Side.all[each(0..4)])
  held = Card { side, reach: each(0..=20), is_raised: each(false, true) }
  expect_true_complaint(shaded(subject, [Card {}, held]))
}

test "wherever several cards lay, a place is named just when it's all that's wrong" (
  subject: Scene,
  cards: List<Card>,
) {
  expect_true_complaint(shaded(subject, cards))
}

test "whatever round tool is added to a recipe, any words on shading end with the tools" (
  job: Assignment,
  disk: Circle,
  seconds: Seconds,
) {
  recipe = job.target().paper.exposures
  burn = Exposure { ..job.base(), seconds, tool: :hole(disk) }
  dodge = Exposure { ..job.base(), tool: :wand(disk) }
  for exposures in [recipe + [burn], recipe[1..] + [dodge], recipe + [dodge]] {
    expect_true_complaint(Sheet { job, exposures })
  }
}

fn uneven(softest: Str, hardest: Str) -> Text {
  "The grade is uneven. The softest part is {softest}, and the hardest is {hardest}. Use one filter for every exposure."
}

test "a burn through another filter makes the grade uneven, and one through the same doesn't" {
  (sheet, complaint) = each(
    (burned_lake(60, burn_filter: :grade_0), uneven("2 grades too soft", "right")),
    (
      burned_lake(60, burn: 14, filter: :grade_5, burn_filter: :grade_0),
      uneven("1 grade too soft", "2 grades too hard"),
    ),
    (burned_lake(60, burn_filter: :grade_5), uneven("right", "1 grade too hard")),
    (
      burned_lake(60, filter: :grade_5, burn_filter: :grade_5),
      "Too hard by 2 grades, which bleaches the highlights and blocks the shadows. Use a lower filter.",
    ),
  )

  found = sheet.judged()
  expect verdict(found) == "Contrast was to blame."
  expect explain(found, :contrast) == complaint
}

// How many grades too hard each lit part is. The limits lie halfway between neighboring filters.
fn model_grade_errors(sheet: Sheet) -> List<Int> {
  block(0, 20, 0, 20).filter_map(((column, row)) => {
    middle = Patch { x: column * 45 + 22, y: row * 30 + 15 }
    slow = total_light(sheet.exposures, middle, :slow)
    if slow == 0 { return none }
    stagger = 100 * total_light(sheet.exposures, middle, :fast) / slow
    [1489, 824, 486, 301, 165].count(limit => stagger < limit) - sheet.job.base().filter.grade
  })
}

fn model_grade_text(error: Int) -> Text {
  if error == 0 { return "right" }
  gap: Text = if error.abs() == 1 { "1 grade" } else { "{error.abs()} grades" }
  if error < 0 { "{gap} too soft" } else { "{gap} too hard" }
}

fn expect_true_grade(sheet: Sheet) {
  errors = model_grade_errors(sheet).sorted()
  said = explain(sheet.judged(), :contrast)
  if Set.of(errors).size > 1 {
    expect said == uneven(model_grade_text(errors[0]), model_grade_text(errors[errors.size - 1]))
  } else {
    expect not said.contains("uneven")
    expect said.contains("Use a higher filter") == errors.any(error => error < 0)
    expect said.contains("Use a lower filter") == errors.any(error => error > 0)
  }
}

test "whatever the exposures, what's said of the grade is true of every lit part" (
  subject: Scene,
  exposures: List<Exposure>,
) {
  expect_true_grade(Sheet(subject, exposures))
}

test "parts that had no light don't make a grade uneven" {
  held = Card { side: :top, reach: each(10, 20) }
  exposure = Exposure {
    aperture: :f8,
    filter: Filter.all[each(0..6)],
    seconds: 10,
    tool: :card(held),
  }

  expect_true_grade(Sheet(:lake, [exposure]))
}

const hardly_any_light = "Hardly any light reached the midtone. Check the tool and the lens."

fn under_the_wand(seconds: Seconds) -> Exposure {
  Exposure { ..lighthouse_base, seconds, tool: :wand(circle(:medium, 50, 30)) }
}

test "a wand over the midtone is named just while the time is within its limit" {
  (seconds, complaint) = each(
    (12, Text(hardly_any_light)),
    (13, under_a_tool("little")),
    (16, under_a_tool("little")),
    (17, Text(hardly_any_light)),
  )

  sheet = Sheet(:lighthouse, [under_the_wand(seconds)])
  found = sheet.judged()
  expect explain(found, :exposure) == complaint
  expect found.compared.too_pale().is_empty() and found.compared.too_dark().is_empty()
}

test "the verdict names every cause, even when a round tool lay over the midtone" {
  all_three = "Exposure, contrast and development were all to blame."
  (exposure, bath, blame) = each(
    (Exposure { ..lighthouse_base, seconds: 28 }, 30, all_three),
    (under_the_wand(14), 30, all_three),
    (lighthouse_base, 140, "Contrast and development were to blame."),
  )

  sheet = Sheet { ..Sheet(:lighthouse, [Exposure { ..exposure, filter: :grade_4 }]), bath }
  found = sheet.judged()
  expect verdict(found) == blame
  expect (explain(found, :exposure) == under_a_tool("little")) == (exposure.tool is :wand(_))
}
