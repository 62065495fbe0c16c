// A piece of printing paper, before and after it's developed.
import ./easel { Patch, height, notch_height, notches }
import ./emulsion { BathTime, Clearness, Tone }
import ./enlarger { Exposure }

pub const strip_notches = 6
pub const lowest_strip = notches - strip_notches

// The notch at which a strip's top edge lies.
pub type StripPlace = Int where 0 <= it <= lowest_strip

// A sheet fills the easel. A strip is as wide, and lies across part of it.
pub type Cut = sheet | strip(StripPlace)

pub fn Cut.top(self) -> Int {
  match self {
    :sheet => 0
    :strip(place) => place * notch_height
  }
}

pub fn Cut.rows(self) -> Int {
  if self is :sheet { height } else { strip_notches * notch_height }
}

pub data Paper { cut: Cut, exposures: List<Exposure> = [] }

pub data Print { paper: Paper, bath: BathTime }

pub fn Print.is_sheet(self) -> Bool { @paper.cut is :sheet }

pub fn Print.tone_at(self, patch: Patch, clearness: Clearness) -> Tone {
  emulsion.tone(@paper.exposures, patch, clearness, @bath)
}

pub fn Print.has_round_tools(self) -> Bool {
  @paper.exposures.any(exposure => exposure.tool is not :card(_))
}
