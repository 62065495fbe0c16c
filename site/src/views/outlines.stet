// Outlines round the parts of a sheet that are too pale or too dark.
import browser
import ../layout/outline_labels
import ../rules/critique { Critique, Fault }
import ../rules/easel { notches }
import ../rules/parts { Part }

// This lies over a whole sheet, and shares its parent with the other markings.
pub view Outlines(found: Critique) {
  var marked: List<Part> = []

  live pale = found.compared.too_pale()
  live dark = found.compared.too_dark()
  live pale_labels = outline_labels.place(@pale, @marked + @dark)
  live dark_labels =
    outline_labels.place(@dark, @marked + @pale + @pale_labels.flat_map(label => label.covered()))

  // The other markings keep their size as the print shrinks, so they're measured again.
  fn watch(overlay: HTMLElement) {
    ResizeObserver(_ => @marked = under_other_markings(overlay)).observe(overlay)
  }

  <div class="outlines" aria-hidden="true" on.mount={watch(element)}>
    for fault in Fault.all {
      faulty = fault.parts_in(found)
      for i, part in faulty key i {
        <span
          class="part too-{fault.name}"
          class.left={part.has_edge(:left, faulty)}
          class.right={part.has_edge(:right, faulty)}
          class.top={part.has_edge(:top, faulty)}
          class.bottom={part.has_edge(:bottom, faulty)}
          style.grid-area="{part.row + 1} / {part.column + 1}"
        ></span>
      }
      labels = if fault == :pale { @pale_labels } else { @dark_labels }
      for i, label in labels key i {
        <span
          class="name too-{fault.name}"
          style.grid-area="{label.row + 1} / {label.column + 1} / span 1 / span {outline_labels.span}"
        >
          {fault.label(found)}
        </span>
      }
    }
  </div>
}

// The parts that a band's label touches, or a ring, a tool's center or one of their labels.
fn under_other_markings(overlay: HTMLElement) -> List<Part> {
  parent = overlay.parent_element else return []
  sheet = overlay.get_bounding_client_rect()
  var touched = List<Part>()
  for marking in parent.query_selector_all(".tally .label, .callout, .callout span") {
    box = marking.get_bounding_client_rect()
    (left, right) = notches_round(box.x - sheet.x, box.width, sheet.width)
    (top, bottom) = notches_round(box.y - sheet.y, box.height, sheet.height)
    for row in top..bottom {
      for column in left..right { touched.push(Part { column, row }) }
    }
  }

  touched
}

// The notches on either side of a marking, which may hang over the sheet's edge.
fn notches_round(start: F64, length: F64, whole: F64) -> (Int, Int) {
  scale = F64(notches) / whole
  (first, last) = ((start * scale).floor(), ((start + length) * scale).ceil())
  (first.to_int_clamped(0, notches), last.to_int_clamped(0, notches))
}

// Says which outline is which, even on a print that's too crowded for their labels.
pub view OutlineKey(found: Critique) {
  for fault in Fault.all {
    if fault.parts_in(found).is_empty() { continue }
    <span class="key too-{fault.name}">{fault.label(found)}</span>
  }
}
