// The debrief's findings, in words.
import ../rules/assignment { Subject }
import ../rules/comparison { Cause, Comparison, Miss }
import ../rules/critique { Critique, SubjectFault }
import ../rules/easel { percent_at }
import ../rules/parts { Part }
import ../rules/readings { Reading }

pub fn verdict(found: Critique) -> Text {
  match Cause.all.filter(cause => found.blames(cause)) {
    [] => "That's a match. Frame it."
    [one] => "{one.label} was to blame."
    [one, other] => "{one.label} and {other.name} were to blame."
    else => "Exposure, contrast and development were all to blame."
  }
}

pub fn explain(found: Critique, cause: Cause) -> Text {
  match cause {
    :exposure => about_light(found.compared) + about_shading(found) + about_far_spot(found)
    :contrast => about_contrast(found)
    :development => about_bath(found.compared.bath)
  }
}

// Under this percentage, a number of stops wouldn't help.
const hardly_any = 5

fn about_light(compared: Comparison) -> Text {
  if compared.is_midtone_under_tool {
    amount = if compared.light() == :too_little { "little" } else { "much" }
    return "The midtone had too {amount} light only because a round tool lay over it. Check each tool's place and size before you change a time."
  }

  if compared.light_percent < hardly_any {
    return "Hardly any light reached the midtone. Check the tool and the lens."
  }

  gap = stops_text(compared.light_percent)
  match compared.light() {
    :too_little => "The midtone had about {gap} too little light. Doubling the time adds a stop."
    :too_much => "The midtone had about {gap} too much light. Halving the time takes off a stop."
    :right => "The midtone had about the right amount of light."
  }
}

// How far a percentage is from 100, to the nearest third of a stop.
fn stops_text(percent: Int) -> Text {
  thirds = ((F64(percent) / 100.0).log2().abs() * 3.0).round().to_int_clamped()
  fraction = ["", "⅓", "⅔"][thirds % 3]
  if thirds < 3 { return "{fraction} of a stop" }
  if thirds == 3 { "1 stop" } else { "{thirds / 3}{fraction} stops" }
}

expect [86, 116, 63, 200, 250, 25].map(stops_text)
  == ["⅓ of a stop", "⅓ of a stop", "⅔ of a stop", "1 stop", "1⅓ stops", "2 stops"]

fn about_shading(found: Critique) -> Text {
  if not found.subjects.is_empty() { return found.subjects.map(about_subject).join("") }
  (pale, dark) = (found.compared.too_pale(), found.compared.too_dark())
  complaint: Text = match (pale, dark) {
    ([], []) => return ""
    (_, []) => "{subject_and_verb(pale)} too pale. Give that a larger share of the light."
    ([], _) => "{subject_and_verb(dark)} too dark. Give that a smaller share of the light."
    else => "some areas are too pale and others too dark."
  }

  remedy = if found.has_round_tools {
    " Check each tool's place and size."
  } else if not pale.is_empty() and not dark.is_empty() {
    " Check where the card's edge lay, and raise the card to soften it."
  } else {
    ""
  }

  " Compared with it, {complaint}{remedy}"
}

fn about_subject(fault: SubjectFault) -> Text {
  is_pale = fault.percent < 100
  amount: Text = if fault.percent < hardly_any {
    "hardly any"
  } else {
    "about {stops_text(fault.percent)} too {if is_pale { "little" } else { "much" }}"
  }

  " Compared with the midtone, the {fault.subject.name} had {amount} light, so {remedy_for(fault.subject, is_pale)}."
}

table remedy_for(subject: Subject, is_pale: Bool) -> Str {
  :owl  | false => "hold it back more"
  :owl  | true  => "hold it back less"
  :moon | true  => "burn it in more"
  :moon | false => "burn it in less"
}

fn subject_and_verb(faulty: [Part]) -> Text {
  band = parts.stretch_of(faulty) else return "parts of the print are"
  "the band from {percent_at(band.from)}% to {percent_at(band.to)}% of the way {band.way.name} is"
}

fn about_far_spot(found: Critique) -> Text {
  far = found.far_spot else return ""
  if far.cause != :exposure { return "" }
  change = if far.reading.given > far.reading.wanted { "less" } else { "more" }
  " But small errors add up. {how_far(far.reading)}, so give it a little {change} light."
}

fn how_far(reading: Reading) -> Text {
  look = if reading.given > reading.wanted { "darker" } else { "paler" }
  "Fully developed, the {reading.kind.label.lower_ascii()} is {reading.points_off()} points {look} than the target's"
}

fn about_contrast(found: Critique) -> Text {
  if found.far_spot is some(far) and far.cause == :contrast {
    return "These filters don't mix to quite the right grade. {how_far(far.reading)}, so try a single filter."
  }

  (softest, hardest) = (found.compared.grades.softest, found.compared.grades.hardest)
  if softest != hardest {
    return "The grade is uneven. The softest part is {grade_text(softest)}, and the hardest is {grade_text(hardest)}. Use one filter for every exposure."
  }

  gap = hardest.abs().with_noun("grade", "grades")
  if hardest < 0 {
    return "Too soft by {gap}, which grays the highlights and weakens the shadows. Use a higher filter."
  }

  if hardest > 0 {
    return "Too hard by {gap}, which bleaches the highlights and blocks the shadows. Use a lower filter."
  }

  "Nothing here calls for a harder or a softer filter."
}

fn grade_text(grades_harder: Int) -> Text {
  if grades_harder == 0 { return "right" }
  gap = grades_harder.abs().with_noun("grade", "grades")
  if grades_harder < 0 { "{gap} too soft" } else { "{gap} too hard" }
}

table about_bath(miss: Miss) -> Str {
  :too_little => "Lifted too soon, before the blacks had filled in. Leave it until 1:00, however dark it looks."
  :too_much   => "Left in so long that the whites fogged. Lift it out by 2:00."
  :right      => "It had about the right time in the developer."
}
