// Outlines round the parts of a sheet that are too pale or too dark.
import ../rules/critique { Critique }
import ../rules/parts { Part }

table Fault | label: Str {
  pale      | "Too pale"
  dark      | "Too dark"
}

fn Fault.parts_in(self, found: Critique) -> [Part] {
  if self == :pale { found.too_pale } else { found.too_dark }
}

// This lies over a whole sheet.
pub view Outlines(found: Critique) {
  <div class="outlines" aria-hidden="true">
    for fault in Fault.all {
      faulty = fault.parts_in(found)
      for i, part in faulty key i {
        <span
          class="part too-{fault.name}"
          class.left={part.has_edge(:left, faulty)}
          class.right={part.has_edge(:right, faulty)}
          class.top={part.has_edge(:top, faulty)}
          class.bottom={part.has_edge(:bottom, faulty)}
          style.grid-area="{part.row + 1} / {part.column + 1}"
        ></span>
      }
    }
  </div>
}

// Says which outline is which, off the print.
pub view OutlineKey(found: Critique) {
  for fault in Fault.all {
    if fault.parts_in(found).is_empty() { continue }
    <span class="key too-{fault.name}">{fault.label}</span>
  }
}
