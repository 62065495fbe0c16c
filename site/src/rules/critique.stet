// What's to blame when a print differs from its assignment's target.
import ./assignment { Assignment, Spot, Subject }
import ./comparison {
  Cause, Comparison, are_lit_alike, compare, exact_grade, exact_ratio, exact_share, grade_error,
  is_lit,
}
import ./easel { Patch }
import ./emulsion { fully_developed }
import ./enlarger { Exposure, Filter, exact_light }
import ./paper { Print }
import ./parts { Part }
import ./readings { Reading, exact_part_readings, exact_readings }

part fairness

// A spot whose tone is far from the target's, though no one error is beyond its limit. The cause is
// whichever of exposure and contrast moved it further.
pub data FarSpot { reading: Reading, cause: Cause } where cause != :development

// A subject that's outlined, and its light as a percentage of its share.
pub data SubjectFault { subject: Subject, percent: Int }

pub data Critique {
  // What was done to the paper. The rest depends on the negative too.
  compared: Comparison,
  far_spot: FarSpot?,
  subjects: List<SubjectFault>,
  // Whether the print or its target was made with a wand or a hole.
  has_round_tools: Bool,
}

pub fn Critique.worst_spot(self) -> Spot? {
  far = try @far_spot
  if far.reading.kind == :worst { far.reading.spot } else { none }
}

pub fn Critique.blames(self, cause: Cause) -> Bool {
  claim if @compared.blames(cause) { result }

  @compared.blames(cause) or @far_spot?.cause == some(cause)
}

pub fn Critique.is_match(self) -> Bool {
  claim if result { @compared.wrong_shares.is_empty() and @worst_spot() is none }

  not (@blames(:exposure) or @blames(:contrast) or @blames(:development))
}

pub fn judge(job: Assignment, print: Print) -> Critique {
  // All that's proved of `compare` holds here too.
  claim result.compared == compare(print, job.target(), job.spots().midtone.patch)
  claim result.subjects == subject_faults(job, result.compared)
  claim if result.compared.is_midtone_under_tool { result.subjects.is_empty() }
  claim result.has_round_tools == (job.scene == :owl or print.has_round_tools())

  // The three spots come first, so there's a worst spot only when they're all close enough.
  spec full = Print { ..print, bath: 60 }
  claim if result.compared.blames(:exposure) or result.compared.blames(:contrast) {
    result.far_spot is none
  } else {
    result.far_spot?.reading
      == (readings.far_spot(exact_readings(job, full))
        else readings.far_spot(exact_part_readings(job, full)))
  }

  // A student who gave the paper the target's light is never sent to change it.
  claim if are_lit_alike(print, job.target()) {
    not result.blames(:exposure) and not result.blames(:contrast)
  }

  claim result.blames(:development) == (print.bath < 50 or print.bath > 135)

  target = job.target()
  compared = compare(print, target, job.spots().midtone.patch)
  has_plainer_fault = compared.blames(:exposure) or compared.blames(:contrast)
  Critique {
    compared,
    far_spot: if has_plainer_fault { none } else { far_spot_of(job, print) },
    subjects: subject_faults(job, compared),
    has_round_tools: print.has_round_tools() or target.has_round_tools(),
  }
}

// Small errors of time, shading and filter can add up. The tones are read as if the print were
// fully developed, so that the developer's faults are never put down to exposure.
fn far_spot_of(job: Assignment, print: Print) -> FarSpot? {
  claim if are_lit_alike(print, job.target()) { result is none }

  developed = Print { ..print, bath: fully_developed }
  proof if are_lit_alike(print, job.target()) {
    readings.equal_light_reads_alike(job, developed, job.target())
  }

  reading = readings.far_spot(readings.measure(job, developed))
    else try readings.far_spot(readings.measure_parts(job, developed))
  cause = if readings.is_due_to_filters(job, print, reading) { Cause.contrast } else { :exposure }
  FarSpot { reading, cause }
}

fn subject_faults(job: Assignment, compared: Comparison) -> List<SubjectFault> {
  if job.scene != :owl { return [] }
  Subject.all.filter_map(subject => {
    share = try compared.wrong_shares.first_where(wrong => wrong.part == subject.part())
    SubjectFault { subject, percent: share.percent }
  })
}

// The two kinds of outline.
pub type Fault = pale | dark

pub fn Fault.parts_in(self, found: Critique) -> List<Part> {
  if self == :pale { found.compared.too_pale() } else { found.compared.too_dark() }
}

// Parts are compared with the midtone. With any other fault, one that had more than its share may
// still look paler than the target's, so its label says what to do and not how it looks.
pub fn Fault.label(self, found: Critique) -> Text {
  is_only_fault = found.compared.light() == :right
    and not found.blames(:contrast)
    and not found.blames(:development)
  match self {
    :pale => if is_only_fault { "Too pale" } else { "Burn in" }
    :dark => if is_only_fault { "Too dark" } else { "Hold back" }
  }
}
