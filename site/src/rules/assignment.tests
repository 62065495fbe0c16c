import ../sheets { print_of }
import ./comparison { Cause }
import ./critique
import ./easel { Side, unshaded }
import ./negative
import ./readings

fn tones(assignment: Assignment, print: Print) -> List<Int> {
  spots = assignment.spots()
  [spots.highlight, spots.midtone, spots.shadow].map(place => {
    Int(print.tone_at(place.patch, negative.clearness_at(assignment, place.patch)))
  })
}

test "each target has detail in its highlight and its shadow" {
  assignment = Assignment { scene: Scene.all[each(0..5)], frame: Frame.all[each(0..3)] }
  found = tones(assignment, assignment.target())
  expect 30 < found[0] < 200 and 400 < found[1] < 600 and 800 < found[2] < 970
}

test "the time for one frame doesn't suit the next" {
  assignment = Assignment { scene: Scene.all[each(0..5)], frame: Frame.all[each(0..3)] }
  next = Assignment { ..assignment, frame: assignment.frame.next() }
  expect critique.judge(next, assignment.target()).blames(:exposure)
}

test "a straight print that matches looks like the target, and one that's blamed doesn't" {
  assignment = Assignment { scene: Scene.all[each(0..5)], frame: Frame.all[each(0..3)] }
  filter = Filter.all[each(0..6)]
  wanted = tones(assignment, assignment.target())
  for seconds in 1..=60 {
    exposure = Exposure { ..assignment.base(), filter, seconds }
    print = print_of([exposure])
    found = tones(assignment, print)
    gaps = List.filled_by(3, i => (found[i] - wanted[i]).abs())
    if critique.judge(assignment, print).is_match() {
      expect gaps.all(gap => gap <= 90)
    } else {
      expect gaps.any(gap => gap >= 20)
    }
  }
}

test "errors that are each within their limit can't add up to a match that looks wrong" {
  lake = Exposure { aperture: :f8, filter: :grade_3, seconds: 11 }
  woods = Exposure { aperture: :f11, filter: :grade_4, seconds: 11 }
  lighthouse = Exposure { aperture: :f8, filter: :grade_0, seconds: 11 }
  (subject, first, second) = each(
    (
      Scene.lake,
      lake,
      Exposure {
        ..lake,
        seconds: 17,
        tool: :card(Card { side: :bottom, reach: 14, is_raised: true }),
      },
    ),
    (
      Scene.woods,
      woods,
      Exposure {
        ..woods,
        seconds: 6,
        tool: :card(Card { side: :left, reach: 5, is_raised: true }),
      },
    ),
    (Scene.lighthouse, lighthouse, Exposure { ..lighthouse, filter: :grade_5, seconds: 4 }),
  )

  assignment = Assignment { scene: subject, frame: :first }
  print = print_of([first, second])
  expect tones(assignment, print)[0] - tones(assignment, assignment.target())[0] > 110

  // The lighthouse has only a second too long, so its filters do most of the harm.
  culprit = if subject == :lighthouse { Cause.contrast } else { :exposure }
  expect Cause.all.filter(cause => critique.judge(assignment, print).blames(cause)) == [culprit]
}

// The recipe, with the moon's double time as two exposures, so that all the times are the same.
fn in_base_times(assignment: Assignment) -> List<Exposure> {
  seconds = assignment.base().seconds
  assignment.target().paper.exposures.flat_map(exposure => {
    List.filled(exposure.seconds / seconds, Exposure { ..exposure, seconds })
  })
}

test "the recipe with another time or lens is a match just when its light is within a fifth of a stop" {
  assignment = Assignment { scene: Scene.all[each(0..5)], frame: Frame.all[each(0..3)] }
  base = assignment.base()
  for aperture in Aperture.all {
    for seconds in 1..=60 {
      percent = 100 * aperture.brightness * seconds / (base.aperture.brightness * base.seconds)
      exposures =
        in_base_times(assignment).map(exposure => Exposure { ..exposure, aperture, seconds })
      for bath in [50, 135] {
        expect critique.judge(assignment, print_of(exposures, bath)).is_match()
          == (87 <= percent <= 115)
      }
    }
  }
}

// A second at f/16 is the least light that there is, so these are all the proportions there can be.
test "the recipe still matches with all its times changed in any one proportion that's allowed" {
  assignment = Assignment { scene: Scene.all[each(0..5)], frame: Frame.all[each(0..3)] }
  due = assignment.base().aperture.brightness * assignment.base().seconds
  for seconds in 1..=2 * due {
    if not (87 <= 100 * seconds / due <= 115) { continue }
    exposures = in_base_times(assignment).flat_map(exposure => {
      List.filled(seconds, Exposure { ..exposure, aperture: :f16, seconds: 1 })
    })

    expect critique.judge(assignment, print_of(exposures)).is_match()
  }
}

// The part's middle that's furthest out, and its two tones, if that's over 9 points.
fn model_worst_spot(assignment: Assignment, exposures: [Exposure]) -> (Patch, Int, Int)? {
  var worst: (Patch, Int, Int)? = none, most = 9
  for y in 15..600 by 30 {
    for x in 22..900 by 45 {
      patch = Patch { x, y }
      clearness = negative.clearness_at(assignment, patch)
      given = (print_of(exposures).tone_at(patch, clearness) + 5) / 10
      wanted = (assignment.target().tone_at(patch, clearness) + 5) / 10
      if (given - wanted).abs() <= most { continue }
      most = (given - wanted).abs()
      worst = (patch, given, wanted)
    }
  }

  worst
}

test "the worst spot is the first part that's furthest out, when nothing else about the light is wrong" {
  set_time_limit(2m)
  assignment = Assignment { scene: Scene.all[each(0..5)], frame: :first }
  var named = 0
  for side in Side.all {
    for reach in 1..20 {
      exposures = sheets.slightly_heavy(assignment.scene, Card { side, reach }).exposures
      compared = comparison.compare(
        print_of(exposures),
        assignment.target(),
        assignment.spots().midtone.patch,
      )
      is_otherwise_right = not Cause.all.any(cause => compared.blames(cause))
        and readings.measure(assignment, print_of(exposures))
          .all(reading => reading.points_off() <= 9)

      // A short bath neither hides the worst spot nor moves it.
      far = critique.judge(assignment, print_of(exposures, bath: 20)).far_spot?.reading
      if is_otherwise_right {
        expect far.map(worst => (worst.spot.patch, Int(worst.given), Int(worst.wanted)))
          == model_worst_spot(assignment, exposures)
        named += Int(far is not none)
      } else {
        expect far?.kind != some(:worst)
      }
    }
  }

  expect named > 0
}

test "printed straight, the owl is lost in shadow and the moon is nearly blank" {
  (straight, job) = (sheets.timed_owl(16, 0, 0).print(), Assignment { scene: :owl, frame: :first })
  for (part, low, high) in [
    (Part { column: 6, row: 11 }, 880, 1000),
    (Part { column: 15, row: 6 }, 0, 80),
  ] {
    clearness = negative.clearness_at(job, part.middle())
    tone = straight.tone_at(part.middle(), clearness)
    expect low <= tone <= high
    expect (tone - job.target().tone_at(part.middle(), clearness)).abs() > 100
  }
}

test "the owl's midtone is clear of both tools, at any size" (radius: tool.Radius) {
  midtone = Assignment { scene: :owl, frame: :first }.spots().midtone.patch
  for subject in Subject.all {
    expect tool.Tool.wand(Circle { ..subject.circle(), radius }).share_at(midtone) == unshaded
  }
}
