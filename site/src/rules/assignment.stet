// What the student is asked to print from each scene, and how its target was made.
import ../scenes/scene { Scene }
import ./card { Card, Patch }
import ./critique { Cause, Critique, FarSpot, Fault, SubjectFault }
import ./emulsion { fully_developed }
import ./enlarger { Aperture, Exposure, Filter, Layer, Seconds, exact_light }
import ./paper { Paper, Print }
import ./parts { Part, Twentieth }
import ./readings { exact_part_readings, exact_readings }
import ./session { Session }
import ./tool { Center, Circle, Radius }

// Each scene was shot three times, and each frame is denser or thinner than the others. So a
// student who starts again can't just copy the time that worked before.
pub table Frame | number: Int {
  first         | 1
  second        | 2
  third         | 3
}

pub fn Frame.next(self) -> Frame {
  claim result.number == if @number == 3 { 1 } else { @number + 1 }

  Frame.all[@number % Frame.all.size]
}

pub data Assignment { scene: Scene, frame: Frame }

// The times are for the three frames.
table settings(scene: Scene) -> (Aperture, Filter, [Seconds; 3]) {
  :lighthouse => (:f8, :grade_2, [14, 22, 9])
  :woods      => (:f11, :grade_4, [12, 18, 8])
  :pears      => (:f5_6, :grade_0, [18, 11, 26])
  :lake       => (:f8, :grade_3, [10, 21, 15])
  :owl        => (:f8, :grade_1, [8, 12, 5])
}

// The exposure that the whole of the target had.
pub fn Assignment.base(self) -> Exposure {
  (aperture, filter, times) = settings(@scene)
  Exposure { aperture, filter, seconds: times[Int(@frame)] }
}

// What the round tools are for in Owl and moon, and where its target had them.
pub table Subject | across: Twentieth | down: Twentieth | radius: Radius {
  owl             | 6                 | 11              | :medium
  moon            | 15                | 6               | :small
}

fn Subject.circle(self) -> Circle {
  Circle { center: Center { across: @across, down: @down }, radius: @radius }
}

// It's read in the part whose top left corner is its tool's center.
fn Subject.part(self) -> Part { Part { column: @across, row: @down } }

pub fn Assignment.target(self) -> Print {
  var exposures: List<Exposure> = [@base()]
  if @scene == :lake {
    exposures.push(Exposure {
      ..@base(),
      tool: :card(Card { side: :bottom, reach: 12, is_raised: true }),
    })
  }

  if @scene == :owl {
    exposures.push(Exposure { ..@base(), tool: :wand(Subject.owl.circle()) })
    exposures.push(Exposure {
      ..@base(),
      seconds: 2 * @base().seconds,
      tool: :hole(Subject.moon.circle()),
    })
  }

  Print { paper: Paper { cut: :sheet, exposures }, bath: fully_developed }
}

// A place where the debrief compares a print with its target. A part's middle has no subject.
pub data Spot { subject: Text?, patch: Patch }
pub data Spots { highlight: Spot, midtone: Spot, shadow: Spot }

fn spot(subject: Str, x: card.Column, y: card.Row) -> Spot {
  Spot { subject, patch: Patch { x, y } }
}

pub fn Assignment.spots(self) -> Spots {
  (highlight, midtone, shadow) = match @scene {
    :lighthouse => (spot("Tower", 593, 208), spot("Sky", 474, 188), spot("Rocks", 716, 556))
    :woods => (spot("Mist", 462, 290), spot("Far ground", 202, 412), spot("Near trunk", 92, 356))
    :pears =>
      (spot("Pale pear", 215, 387), spot("Sunlit wall", 764, 56), spot("Dark wall", 272, 90))
    :lake => (spot("Cloud", 293, 71), spot("Water", 842, 508), spot("Pines", 49, 418))
    :owl => (spot("Moon", 706, 214), spot("Sky", 470, 180), spot("Trunk", 44, 380))
  }

  Spots { highlight, midtone, shadow }
}

pub fn Assignment.judge(self, print: Print) -> Critique {
  // All that's proved of `compare` holds here too, since none of its findings is changed. But no
  // part is judged against a midtone that only a round tool spoiled.
  spec compared = critique.compare(print, @target(), @spots().midtone.patch)
  spec is_spoiled = critique.is_under_tool(print, @target(), @spots().midtone.patch)
  claim result.is_midtone_under_tool == is_spoiled
  claim result.light_percent == compared.light_percent
    and result.grades == compared.grades
    and result.bath == compared.bath
  claim if is_spoiled {
    result.too_pale.is_empty() and result.too_dark.is_empty() and result.subjects.is_empty()
  } else {
    result.too_pale == compared.too_pale
      and result.too_dark == compared.too_dark
      and result.subjects == @subject_faults(print)
  }

  // That lets nothing off the blame, since the midtone's light is wrong anyway.
  claim every cause: Cause { not compared.blames(cause) or result.blames(cause) }

  claim result.has_round_tools == (@scene == :owl or print.has_round_tools())

  // The three spots come first, so there's a worst spot only when they're all close enough.
  spec full = Print { ..print, bath: 60 }
  claim if compared.blames(:exposure) or compared.blames(:contrast) {
    result.far_spot is none
  } else {
    result.far_spot?.reading
      == (readings.far_spot(exact_readings(self, full))
        else readings.far_spot(exact_part_readings(self, full)))
  }

  // A student who gave the paper the target's light is never sent to change it.
  claim if critique.are_lit_alike(print, @target()) {
    not result.blames(:exposure) and not result.blames(:contrast)
  }

  claim result.blames(:development) == (print.bath < 50 or print.bath > 135)

  found = Critique {
    ..critique.compare(print, @target(), @spots().midtone.patch),
    subjects: @subject_faults(print),
    has_round_tools: print.has_round_tools() or @target().has_round_tools(),
  }

  if critique.is_under_tool(print, @target(), @spots().midtone.patch) {
    return Critique {
      ..found,
      too_pale: [],
      too_dark: [],
      subjects: [],
      is_midtone_under_tool: true,
    }
  }

  if found.blames(:exposure) or found.blames(:contrast) { return found }

  // Small errors of time, shading and filter can add up. The tones are read as if the print were
  // fully developed, so that the developer's faults are never put down to exposure.
  developed = Print { ..print, bath: fully_developed }
  proof if critique.are_lit_alike(print, @target()) {
    readings.equal_light_reads_alike(self, developed, @target())
  }

  furthest = readings.far_spot(readings.measure(self, developed))
    else readings.far_spot(readings.measure_parts(self, developed))
  reading = furthest else return found
  cause = if readings.is_due_to_filters(self, print, reading) { Cause.contrast } else { :exposure }
  Critique { ..found, far_spot: FarSpot { reading, cause } }
}

fn Assignment.subject_faults(self, print: Print) -> List<SubjectFault> {
  if @scene != :owl { return [] }
  Subject.all.filter_map(subject => {
    percent = try critique.wrong_share(print, @target(), @spots().midtone.patch, subject.part())
    SubjectFault { subject, percent }
  })
}

// A student who follows the target's recipe, with one sheet from a new box, gets that very print.
fn Assignment.follow_recipe(self) -> Session {
  claim result.prints == [@target()]

  var box = Session()
  box.perform(:take_out(:sheet))
  for exposure in @target().paper.exposures { box.perform(:expose(exposure)) }
  box.perform(:dip)
  box.perform(:soak_until(@target().bath))
  box.perform(:lift)
  box
}

pub proof fn the_target_is_a_match(assignment: Assignment) {
  claim assignment.judge(assignment.target()).is_match()
}

// The debrief measures light against the target's, so no patch of a target may go without.
pub proof fn the_target_is_lit_all_over(assignment: Assignment, patch: Patch) {
  claim every layer: Layer {
    exact_light(assignment.target().paper.exposures, patch, layer) > 0
  }
}

// This is about the tones in the debrief's table, which a bath that's a little off moves further.
pub proof fn a_match_looks_like_the_target(assignment: Assignment, print: Print) {
  spec points = if 60 <= print.bath <= 120 { 9 } else { 13 }
  claim if assignment.judge(print).is_match() {
    every reading in readings.measure(assignment, print) { reading.points_off() <= points }
  }

  // Fully developed, each spot is within 9 points, and the bath moves it by at most 4.
  if assignment.judge(print).is_match() {
    spots = assignment.spots()
    developed = exact_readings(assignment, Print { ..print, bath: 60 })
    prove developed[0].points_off() <= 9
      and developed[1].points_off() <= 9
      and developed[2].points_off() <= 9
    readings.a_fair_bath_changes_little(assignment, print, spots.highlight)
    readings.a_fair_bath_changes_little(assignment, print, spots.midtone)
    readings.a_fair_bath_changes_little(assignment, print, spots.shadow)
  }
}

// Nor can a fault hide between the three spots.
pub proof fn a_match_is_close_in_every_part(assignment: Assignment, print: Print, part: Part) {
  spec given = readings.exact_percent(assignment, Print { ..print, bath: 60 }, part.middle())
  spec wanted = readings.exact_percent(assignment, assignment.target(), part.middle())
  claim if assignment.judge(print).is_match() { -9 <= given - wanted <= 9 }

  readings.every_part_is_read(assignment, Print { ..print, bath: 60 }, part)
}

// A part that's labeled too pale had less light than the target's, and one that's too dark had
// more.
pub proof fn a_label_agrees_with_the_light(
  assignment: Assignment,
  print: Print,
  fault: Fault,
  part: Part,
) {
  spec found = assignment.judge(print)
  spec given = exact_light(print.paper.exposures, part.middle(), :middle)
  spec wanted = exact_light(assignment.target().paper.exposures, part.middle(), :middle)
  claim if fault.parts_in(found).has(part) and fault.label(found) == "Too pale" { given < wanted }
  claim if fault.parts_in(found).has(part) and fault.label(found) == "Too dark" { given > wanted }

  the_target_is_lit_all_over(assignment, part.middle())
  critique.a_right_time_keeps_shading_true(
    print,
    assignment.target(),
    assignment.spots().midtone.patch,
    part,
  )
}

// The owl or the moon is named just when its part is outlined, and never on another negative. One
// that's said to have had too little light really had less than its share, and otherwise more.
pub proof fn a_subject_is_named_fairly(assignment: Assignment, print: Print, subject: Subject) {
  spec found = assignment.judge(print)
  spec part = if subject == :owl {
    Part { column: 6, row: 11 }
  } else {
    Part { column: 15, row: 6 }
  }

  spec is_too_little = any fault in found.subjects {
    fault.subject == subject and fault.percent < 100
  }

  spec is_too_much = any fault in found.subjects {
    fault.subject == subject and fault.percent >= 100
  }

  claim is_too_little == (assignment.scene == :owl and found.too_pale.has(part))
  claim is_too_much == (assignment.scene == :owl and found.too_dark.has(part))

  spec target = assignment.target().paper.exposures
  spec midtone = assignment.spots().midtone.patch
  spec given = exact_light(print.paper.exposures, part.middle(), :middle)
    * exact_light(target, midtone, :middle)
  spec due = exact_light(print.paper.exposures, midtone, :middle)
    * exact_light(target, part.middle(), :middle)
  claim if is_too_little { given < due }
  claim if is_too_much { given > due }

  the_target_is_lit_all_over(assignment, midtone)
  the_target_is_lit_all_over(assignment, part.middle())
  critique.advice_is_never_backward(print, assignment.target(), midtone, part)
}

// A student whose times would have given the midtone the target's light, but for a round tool's
// place or size, is never told that other parts were wrong compared with a midtone that it spoiled.
pub proof fn nothing_is_measured_by_a_spoiled_midtone(assignment: Assignment, print: Print) {
  spec midtone = assignment.spots().midtone.patch

  require enlarger.exact_light_away(print.paper.exposures, midtone)
    == exact_light(assignment.target().paper.exposures, midtone, :middle)

  spec found = assignment.judge(print)
  claim if found.light() != :right {
    found.too_pale.is_empty() and found.too_dark.is_empty() and found.subjects.is_empty()
  }

  the_target_is_lit_all_over(assignment, midtone)
}

// A student whose time, lens and shading were right is never sent to change them, whichever filters
// they used. Those all act alike on the middle layer.
pub proof fn filters_are_never_blamed_on_exposure(assignment: Assignment, print: Print) {
  require every patch: Patch {
    exact_light(print.paper.exposures, patch, :middle)
      == exact_light(assignment.target().paper.exposures, patch, :middle)
  }

  claim not assignment.judge(print).blames(:exposure)

  midtone = assignment.spots().midtone.patch
  critique.the_same_amount_is_the_right_exposure(print, assignment.target(), midtone)
  if assignment.judge(print).far_spot is some(far) {
    readings.only_what_differs_is_at_fault(assignment, print, far.reading)
  }
}

// Nor is one who used only the target's filter ever sent to change that.
pub proof fn exposure_is_never_blamed_on_the_filter(assignment: Assignment, print: Print) {
  require every exposure in print.paper.exposures { exposure.filter == assignment.base().filter }
  claim not assignment.judge(print).blames(:contrast)

  (midtone, filter) = (assignment.spots().midtone.patch, assignment.base().filter)
  critique.the_same_filter_is_the_right_grade(print, assignment.target(), midtone, filter)
  if assignment.judge(print).far_spot is some(far) {
    readings.only_what_differs_is_at_fault(assignment, print, far.reading)
  }
}

// Nothing that's said of exposure or contrast depends on the order, or on the time in the
// developer.
pub proof fn verdict_ignores_order(assignment: Assignment, one: Print, other: Print) {
  require is_permutation(one.paper.exposures, other.paper.exposures)
  claim assignment.judge(one)
    == Critique { ..assignment.judge(other), bath: critique.judge_bath(one.bath) }

  readings.equal_light_reads_alike(
    assignment,
    Print { ..one, bath: 60 },
    Print { ..other, bath: 60 },
  )
  critique.equal_light_is_judged_alike(
    one,
    other,
    assignment.target(),
    assignment.spots().midtone.patch,
  )

  prove one.has_round_tools() == other.has_round_tools()
  (target, midtone) = (assignment.target(), assignment.spots().midtone.patch)
  prove every part: Part {
    critique.wrong_share(one, target, midtone, part)
      == critique.wrong_share(other, target, midtone, part)
  }

  prove critique.is_under_tool(one, target, midtone)
    == critique.is_under_tool(other, target, midtone)
  prove assignment.subject_faults(one) == assignment.subject_faults(other)
}
