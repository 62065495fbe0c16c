# First Darkroom Print

This web page lets photography students learn to judge a black-and-white print before they waste
real paper. They work from test strips to a finished print on a simulated enlarger, and a debrief
says whether exposure, contrast or development was to blame. The page draws its own five negatives:
one to time, a flat one, a harsh one, one whose sky has to be burned in, and one to dodge and burn.

## Make a first print

The page is written in Stet. Run this in the project's folder, and open the address that it prints.

    stet run --watch

It opens on Lighthouse, frame 1, with 4 s on the timer, the lens at f/8 and the filter at grade 2.

1. Press **Take a strip**, and then **Expose 4 s**. Nothing shows yet.
2. When the lamp goes off, drag the card in from the left to cover 20%, and expose again. Do the
   same at 40%, 60% and 80%. The strip now has five bands, labeled 4 s, 8 s, 12 s, 16 s and 20 s.
3. Press **Develop**, and then **Lift it out** when the tray's clock is between 1:00 and 2:00. That
   takes about eight seconds.
4. Compare the strip with the target below it. The 12 s band is a little pale and the 16 s band is a
   little dark, so try 14 s.
5. Press **Back to the enlarger** and **Take a sheet**. Set the time to 14 s, and press **Expose
   14 s**.
6. Develop it and lift it out as you did the strip. The debrief says "That's a match. Frame it.",
   and you have three stars.

**How it works**, at the top of the page, has a short lesson and the keys.

## What's proved, and what's only tested

Tones are in *points*, from 0 for white to 100 for full black. A *patch* is one pixel of the paper.
For judging, a sheet is divided into 20 by 20 *parts*, each read at its middle. The *three spots*
are the highlight, the midtone and the shadow that the debrief compares.

Each item below is proved for every input, apart from what it says is only tested. The proofs take
each negative as it's painted, and don't rule out a crash, such as from a sum that's too large.
**Everything else is only tested,** including what each control does, all that's drawn and said, the
running of the tray's clock, and saving and loading.

- **Exposures add together in any order,** on every patch of a sheet or a strip. It's only tested
  that time and stops trade exactly, and that the card's shadow and a strip fall where they should.
- **More light never makes a patch paler,** if it's developed alike. That covers another exposure, a
  longer time, a wider lens, less of the card, a smaller wand, a larger hole and a clearer negative.
  It's only tested that light does darken it, as far as black, and that harder filters add contrast.
- **A wand and a hole make an unshaded exposure,** if they have the same place, size and settings.
  The wand passes no light inside its soft edge, half at its rim and all beyond. The even fade in
  between is only tested.
- **Nothing shows until paper has had over six seconds in the developer.** It reaches the line only
  through the tray, with its exposures unchanged. Its time there starts at 0, never runs backward,
  and stands still during a pause.
- **Each attempt at a negative has three sheets and four strips,** and all can be used. Only
  unexposed paper goes back, a full box comes only with the next frame, and work on one negative
  leaves the others alone. It's only tested that a reload or a second tab gives none back.
- **Every target can be made with the student's settings.** Following any of the fifteen recipes
  gives that very print, which is judged a match. Following them with the controls is only tested.
- **The blame is fair.** Exposure is never blamed if the whole print had the target's amount of
  light, through any filters. Contrast is never blamed if it had only the target's filter, or
  exactly the target's light. Neither depends on the exposures' order or the time in the developer.
  The midtone's light, a part's grade and the development are each found wrong just when they're
  beyond their limits, and the softest and hardest grades are found correctly. It's only tested that
  an unshaded print that's blamed really looks different, that a recipe still matches with its times
  a little off, and that the right cause is picked when small errors of exposure and filter add up.
- **A match looks like the target.** Fully developed, it's within 9 points at the three spots and at
  the middle of every part, and each part had from two thirds of the target's light to half as much
  again. The table of tones is within 9 after 1:00 to 2:00 in the developer, and otherwise within
  13. The places of the spots and the middles, and the worst spot on a tie, are only tested.
- **The debrief points to the right parts.** Where parts are judged, one is found too pale or too
  dark just when it had too little or too much light compared with the midtone. One labeled "Too
  pale" really had less light than the target's, and one labeled "Too dark" had more. A match has
  none, and a band that's found holds just those parts. When a band is named, and when the labels
  read "Burn in" and "Hold back", are only tested. So is that outlines leave the tones inside them
  alone, on one print at two widths.
- **The owl and the moon get fair advice.** Each is found at fault just when its part is, in the
  right direction, and never on another negative. The number of stops, and when the debrief says to
  check the tools, are only tested.
- **A round tool over the midtone isn't taken for a wrong time.** That's found just when its rule
  below applies. No part or subject is then found at fault, and exposure is still blamed.
- **A sheet that's printed again moves the right way.** Developed alike, it has the old one's tones
  at Same light, is nowhere paler with more light, and nowhere darker with less. Each new time is
  rounded and split correctly, and keeps its lens, filter and tool. No print on the line, exposed
  paper or frame is changed. It's only tested that every exposure is repeated, in order, and that it
  goes ahead whenever it should, and never for a strip.
- **Stars are earned and kept.** The first matching sheet decides an attempt's stars. No step lowers
  a negative's best, and neither starting again nor a tray's clock changes it.
- **A tab that's behind spoils no paper.** Once it's found to be behind the saved work, its step
  changes nothing, and it can't start again. An exposure that's taken goes on the paper that the
  student saw. Finding that a tab is behind, and catching up, are only tested.
- **A tick of a tray's clock saves nothing but a clock.** A clock gives its paper the time that it
  has counted, and lifts it out just when that has passed 4:00. It does nothing during a pause, to
  paper that's out of the tray, or to another negative. It's only tested that each piece has its own
  clock, and that a step outlasts a tick or a lift at 4:00 in another window.

## The other rules

### Paper and stars

- A match earns three stars on the first sheet, two on the second and one on the third. Prints on
  the line are judged afresh, even if a new rule costs them their stars, but earlier attempts' stars
  stay.
- Starting again throws away a negative's prints and loads a denser or thinner frame, so that the
  last time no longer works. Its three frames come round again, and still earn stars.
- Exposed paper can't be thrown away, and has to be developed first.
- The paper is idealized. Every filter gives the same middle gray, where real grades 4 and 5 need
  more time. There's no reciprocity failure or dry-down, and fixing and washing are left out.

### The tools and the controls

- Each exposure uses one tool: the card, the wand, which is a disk, or the hole in a board. Each
  keeps its own place and size through a reload. Developing goes back to the card, put away.
- The card moves in twentieths of the easel. Its keys do nothing while a round tool is chosen.
- A round tool starts at medium size in the middle of the easel. Its center lies at any twentieth
  across and down, and its radius is 15%, 20% or 25% of the sheet's height. Its soft edge reaches
  7.5% of that height to each side of its rim.
- A round tool moves by a drag, by its two sliders, or by the arrow keys once the easel has the
  focus. The negative shows faintly through its shadow until the lamp is on, so that it can be
  aimed.
- Only the main mouse button or the first finger drags a tool.
- A finger sets a slider by a tap, or once it has gone 10 pixels sideways. One that scrolls the page
  changes nothing, and a drag that's interrupted is undone.
- The controls and the tools are locked while the lamp is on, and so is the strip's slider once the
  strip has been exposed. A locked control keeps the focus, and Tab still reaches it.

### The tray

- Its clock runs about eight times too fast, and the paper is lifted out for the student at 4:00.
- The clock waits while the tab is hidden, or the lesson or another negative is open, unless a
  second window shows the tray. A pause is saved, and holds in every window.

### Judging

- Strips get no verdict. The target's recipe is shown only after a match or the last sheet.
- A match gives the midtone 87% to 115% of the target's light, in whole percents rounded down, which
  is about a fifth of a stop. Its shading is within about a third of a stop, its nearest grade is
  right, and it had 0:50 to 2:15 in the developer. Any way of getting there counts, such as another
  lens opening or a mixture of filters. Bad shading counts as exposure.
- Small errors can add up, so a match also has to be within the 9 points, read in whole points as if
  it were fully developed. A faint seam can still match.
- If only the 9 points fail, the debrief names whichever of the three spots is furthest out, and
  blames exposure or contrast, whichever moved it further. If those three pass, it names the *worst
  spot*: the part's middle that's furthest out, and on a tie the topmost, and then the leftmost. A
  wrong time in the developer is blamed as well, and hides neither.
- The table of tones shows what's on the paper, however that was developed. A worst spot gets a
  fourth row.
- The grade is uneven when the lit parts don't all have the same nearest grade. The debrief then
  gives the softest and the hardest, and says to use one filter. A part with no light has no grade.
- Parts are compared with the midtone, so a wrong time alone makes none too pale or too dark, and
  none is judged if the midtone had no light. Light is rounded down to ten-thousandths of the
  target's.
- The debrief names a band only when the print has one of those two faults, in one unbroken band of
  the full width or height that isn't the whole sheet.
- On Owl and moon, each subject is read in the part whose top left corner is the center of its tool
  in the target. Each that's outlined gets a sentence, in place of the usual words on shading.
  There, and on any print made with a round tool, those usual words end by saying to check each
  tool's place and size, and never the card's edge.
- If the midtone's light is wrong, but would be right with the wand's time counted in full and the
  hole's not at all, all that's said of exposure is that a round tool lay over it. That print gets
  no outlines and no key, but has its rings and its table. If the midtone would be wrong anyway, the
  debrief measures the light that it really had, tool and all, and outlines parts against that.

### Labels and markings

- A band's label gives the time at its middle. A raised card's soft shadow counts in part, the
  wand's time in full, and the hole's not at all. Labels shrink to fit.
- Each center that a round tool had, if it's on the paper or its edge, gets one label with all the
  time that it really had. On the right or the bottom edge, it's read just inside.
- A center's label has a stem to a small circle. It's always whole, and takes the nearby place that
  hides least of the other centers and markings. A band's label moves to the top of its band if that
  keeps a center in view.
- With Markings on, the three spots and any worst spot get a ring on both pictures. A stem joins
  each to its label, in the nearest place where that's whole, and clear of the rings and their other
  labels. It may lie over a band's time or a center.
- Markings outlines parts of the student's sheet in dashed blue if they're too pale, and solid
  yellow if they're too dark, with a key above it. Strips and the saved picture get no outlines.
- Each outline has a label, which keeps clear of the other markings, and goes beside an area that it
  would hide. Where there's no room for one, only the key names that outline.
- Those labels and the key read "Too pale" and "Too dark" only when the midtone had about the right
  light, and neither contrast nor development is blamed. Otherwise they read "Burn in" and "Hold
  back", which the lesson explains.

### Printing again

- Every sheet on the viewing board has Print again under its debrief, even after a match. The choice
  runs from 1 stop less to 1 stop more, in thirds, and starts at Same light whenever a sheet is
  opened.
- A new sheet comes out of the box, and lies on the easel with that print's exposures already made,
  in their order. No control is moved, and from there on it's like any other sheet.
- Each time is multiplied by 2 to the power of the stops, and rounded to the nearest second, halves
  up. A time over 60 s becomes 60 s and the rest.
- A blank piece on the easel goes back in the box first. If it's the last sheet, it's the one that's
  used.
- The button is off, and says why, when there's no sheet to use, the piece on the easel has been
  exposed, or another window has paper in the developer.
- It brings the easel into view, and gives the bench the focus. For half a second the easel and the
  sliders take no press, so that a double tap can't move them.

### Saving

- Work is saved in the browser at every step, and a tray's clock by itself at every tick. In a tab
  that slept through another's work, the first click only brings it up to date.
- A browser that can't save says so, and forgets on a reload, which gives that paper back.
- A save that can't be read, or that breaks the allowance, isn't loaded. All five negatives start
  afresh, and the page says so until work is next saved. A tab that was already open keeps its work.
- Work that a version of the page with no round tools saved opens with the same prints, verdicts and
  stars.

## Known limits

- Stet's pages are experimental, and this one has only been tried in Chromium.
- The page doesn't open from a file. Any host of static files will do.
- In forced colors, only the card's grip shows, and the table's swatches are all white.
- The card's keys don't work where a bracket needs Option or AltGr.
- On a phone, a crowded band's label is very small.
- The page takes the saved name "course", and names that begin "tray/", from the site that it's on.
- Two presses within milliseconds, in different windows, can clash. One can undo the other, even on
  another negative.
- A browser that's killed may lose its last minute, even a finished print, and gives that paper
  back.
- A version of the page that has no round tools can't read what this one saves.
- Print again rounds to whole seconds, so it can miss by a little, or spend a sheet and change
  nothing.
- A time that's far too short is told to check the tool and the lens.
- A match can be about 14 points out between the places that are read.
- A mixture of filters is judged by its nearest grade, so the closer print can be the one that
  fails.
- A sheet with hundreds of round tools' exposures takes several seconds to reach the viewing board.

## The code

    stet prove --thorough && stet test --thorough --scripts
    stet release        # writes the page to site/dist
    slow/two_windows.py # tries two real windows at once, for about eight minutes

The scripts in test/ and slow/ need Python 3. The rest is in site/src.

| Where | What's there |
|-|-|
| rules/ | The physics, the box of paper and the judging, with their claims. assignment.stet has the recipes, comparison.stet and critique.stet judge a print, and fairness.stet proves that they're fair |
| scenes/ | The photographs |
| layout/ | Where the labels go |
| state/ | What the page remembers. saved_work.stet says how the saved work and a tray's clock go together |
| views/ | All that's drawn and said |
| helpers.tests, saves.tests, sheets.tests | The steps, the saved work and the example sheets that tests share |
| model.tests | A plain model of the judging. Like a spec function, it's kept apart from the code that it checks |

The page uses Stet's look, tabs, dialog, shortcuts, icons, data_table and zoomable. It leaves out
tooltips and toasts, since its hints should stay in view, on a touch screen too. The card and the
round tools are held anywhere and stop at notches, so they use neither panes' divider nor
extra/gestures, which move by pixels. Print again's choice is the browser's own select, and not one
from menus or combobox, since its seven options are plain words. The sliders are the browser's own
too, since range_slider has two thumbs.
