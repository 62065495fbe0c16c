// The tones of a print and its target, measured at the same spots.
import ./assignment { Assignment, Spot }
import ./emulsion
import ./negative
import ./paper { Print }

// Both tones are percentages of the paper's deepest black.
pub data Reading { kind: Text, spot: Spot, given: Int, wanted: Int }

// This is negative if the print is paler than the target.
pub fn Reading.points_darker(self) -> Int { @given - @wanted }

pub fn measure(job: Assignment, print: Print) -> List<Reading> {
  spots = job.spots()
  [("Highlight", spots.highlight), ("Midtone", spots.midtone), ("Shadow", spots.shadow)].map(
    ((kind, spot)) => {
      Reading {
        kind,
        spot,
        given: percent_black(job, print, spot),
        wanted: percent_black(job, job.target(), spot),
      }
    }
  )
}

fn percent_black(job: Assignment, print: Print, spot: Spot) -> Int {
  tone = print.tone_at(spot.patch, negative.clearness_at(job, spot.patch))
  (tone * 100 + emulsion.black / 2) / emulsion.black
}
