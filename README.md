# First Darkroom Print

A web page on which photography students work from test strips to a finished black-and-white print,
on a simulated enlarger, before they waste real paper. There are four negatives: one to time, a flat
one, a harsh one, and one whose sky has to be burned in. The page draws them all itself.

It's written in Stet, whose pages are experimental, and it has only been tried in Chromium.

    stet run --watch    # serves the page
    stet release        # writes it to site/dist, for any host of static files
    stet prove --thorough && stet test --thorough --scripts

## How to use it

1. **Take a strip,** and set the time, the lens opening and the contrast filter.
2. **Expose** it, drag the card over part of it, and expose it again, to make bands.
3. **Develop** it, and lift it out between 1:00 and 2:00. The lights come on, and you judge it
   against the target by eye.
4. **Take a sheet,** and print it. The debrief compares a highlight, a midtone and a shadow with the
   target's, and says whether exposure, contrast or development was to blame. With Markings on,
   any parts that the card left too pale or too dark are outlined.

A match earns three stars on the first sheet, two on the second and one on the third.

## The rules that it keeps

| Rule | Proved | Only tested |
|-|-|-|
| Exposures on a patch add together in any order | The light on a patch is the sum of its exposures' light, and any order of them gives the same tone | That time and stops trade exactly, and where the card's shadow falls |
| More light never makes a patch paler | Neither another exposure nor a clearer negative gives a paler tone, whatever the time in the developer | That light does darken it, as far as black, and that harder filters give more contrast |
| Nothing shows until the sheet is developed | Every patch is white until it has had over six seconds in the developer, and paper reaches the line only through the tray | That the easel shows only the projected negative |
| Each piece comes out of a fixed allowance | The box, the bench and the line always hold three sheets and four strips between them. Only unexposed paper goes back. Starting again gives fresh paper only along with another frame | That a reload or a second tab gives none back |
| Every target is made with the student's settings | For all twelve targets, following the recipe on one sheet gives that very print, and it's judged a match | That the page's controls can follow the recipe, for the first frame of each negative |
| The blame is fair | A print with the target's exposures is never blamed on exposure or contrast. Development is blamed just when it took under 0:50 or over 2:15 | That a wrong time, filter or shading is caught, and that a match looks like the target at the three measured spots |
| The debrief points to the right parts | The parts that are found too pale or too dark are all of those whose light is beyond the limits, and no others. A match has none. A band is found just when they make one, and it holds no other part | Measuring a part's light against the target's, putting the band into words, and drawing and labeling the outlines |

The proofs about tone are about one patch, and say nothing of a sum too large for 64 bits. The
quicker code that exposes a whole sheet is only tested against them. All that the page draws and
says is only tested too, including the band labels, the table of tones and the stars.

## Choices that the brief left open

- **The allowance is for one attempt at one negative,** as the owner has confirmed. Starting again
  throws away its prints and loads a denser or thinner frame, so that the last time no longer works.
  Each negative has three frames, which then come round again. Stars are kept.
- **A match** has the midtone's light within about a fifth of a stop, the shading within about a
  third, the nearest grade right, and 0:50 to 2:15 in the developer. Small errors can add up, so its
  three measured tones also have to be within 9 points of the target's, when it's fully developed.
  If only that fails, exposure is blamed, and the debrief names the spot that's furthest out. Any
  way of getting there counts, such as another lens opening or a mixture of two filters. Bad shading
  counts as exposure.
- **Shading is judged in twentieths** of the sheet each way, at the middle of each part. A part is
  too pale or too dark compared with the midtone, so a wrong time alone makes none so, and none is
  judged if the midtone had no light. The debrief names a place only when the print has one of the
  two faults, in one unbroken band of the full width or height that isn't the whole sheet.
- **Markings outlines those parts** on the student's sheet, in dashed blue if they're too pale and
  solid yellow if they're too dark, with a key above it. Strips and the saved picture get none.
- **Each outline has a label,** which keeps clear of the other markings, and goes beside an area
  that it would hide. Where they leave it no room, only the key names that outline.
- **Strips get no verdict,** and the target's recipe is shown only after a match or the last sheet.
- **The card moves between exposures,** in twentieths of the easel, and is put away when the paper
  is developed. The band labels treat a raised card's soft edge as a sharp one.
- **The tray's clock** runs about eight times too fast. It waits while the tab is hidden or another
  negative is open, and the paper is lifted out for you at 4:00.
- **The paper is idealized.** Every filter gives the same middle gray, where real grades 4 and 5
  need more time. There's no reciprocity failure or dry-down, and fixing and washing are left out.
- **Work is saved in the browser** at every step. A save that breaks the allowance isn't loaded.

## The code

In site/src, rules/ has the physics, the allowance and the judging, with their claims. scenes/
paints the photographs, state/ holds what the page remembers, and views/ draws it.

The page uses Stet's look, tabs, dialog, shortcuts, icons, data_table and zoomable. It leaves out
tooltips and toasts, since its hints should stay in view, on a touch screen too. The card isn't
panes' divider, which is a thin line that moves by pixels, since the card is held anywhere and stops
at notches.
