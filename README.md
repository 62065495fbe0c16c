# First Darkroom Print

A web page on which photography students work from test strips to a finished black-and-white print,
on a simulated enlarger, before they waste real paper. There are five negatives: one to time, a flat
one, a harsh one, one whose sky has to be burned in, and one to dodge and burn with a wand and a
hole. The page draws them all itself.

It's written in Stet, whose pages are experimental, and it has only been tried in Chromium.

    stet run --watch    # serves the page
    stet release        # writes it to site/dist, for any host of static files
    stet prove --thorough && stet test --thorough --scripts
    slow/two_windows.py # tries two real windows at once, for about eight minutes

The scripts in test/ and slow/ need Python 3.

## How to use it

1. **Take a strip,** and set the time, the lens opening and the contrast filter.
2. **Expose** it, drag the card over part of it, and expose it again, to make bands.
3. **Develop** it, and lift it out between 1:00 and 2:00. The lights come on, and you judge it
   against the target by eye.
4. **Take a sheet,** and print it, shading it with the card, the wand or the hole if it needs that.
   The debrief compares a highlight, a midtone and a shadow with the target's, and says whether
   exposure, contrast or development was to blame. With Markings on, any parts that had too small or
   too large a share of the light are outlined.

A match earns three stars on the first sheet, two on the second and one on the third.

## The wand and the hole

Each exposure uses one tool: the card, the wand, which is a disk, or the hole in a board.

- **A round tool's center** lies at any twentieth across and down. Its radius is 15%, 20% or 25% of
  the sheet's height. Each tool keeps its own place and size through a reload, nothing moves while
  the lamp is on, and developing goes back to the card, put away.
- **Its edge is soft.** The wand passes half the light at its rim, none at 7.5% of the sheet's height
  inside it, and all as far outside. The hole passes just what the wand would stop, so one of each
  makes an unshaded exposure. A larger hole or a smaller wand never makes a patch paler.
- **A band's label** counts the wand's time in full, and the hole's not at all. Each center that was
  used, if it's on the paper, gets one label with all the time that it really had.
- **On Owl and moon,** each subject is read in the part whose top left corner is the center of its
  tool in the target. Each that's outlined gets a sentence, in place of the usual words on shading.
  There, and on any print made with a round tool, those usual words always end by saying to check
  each tool's place and size, and never the card's edge.
- **A round tool over the midtone** is all that the debrief says of exposure, if the midtone's light
  is wrong, but would be within its limit with the wand's time counted in full and the hole's not at
  all. That limit is 87% to 115% of the target's light, in whole percents rounded down. Such a print
  gets no outlines and no key, and keeps its rings and its table. If the midtone would be wrong
  anyway, this rule doesn't apply, so the debrief measures the light that it really had, tool and
  all, and outlines parts against that.
- **Work that was saved before there were round tools** opens with the same prints, verdicts and
  stars.

## Printing again

Every sheet on the viewing board has Print again, under its debrief. Strips don't.

- **The choice** runs from 1 stop less to 1 stop more, in thirds. It starts at Same light whenever a
  sheet is opened.
- **A new sheet comes out of the box,** and lies on the easel with that print's exposures already
  made, in their order. The controls stay as they were. From there on it's like any other sheet.
- **Each exposure keeps its lens, filter and tool.** Its time is multiplied by 2 to the power of the
  stops, and rounded to the nearest second, halves up. A time over 60 s becomes 60 s and the rest.
  So a very short time may not change at all.
- **A blank piece on the easel goes back in the box first,** even if it's the last sheet, which is
  then the one that's used.
- **The button is off, and says why,** when there's no sheet to use, the piece on the easel has been
  exposed, or another window has paper in the developer.

## The rules that it keeps

Tones are in *points*, from 0 for white to 100 for full black. A *patch* is one pixel of the paper.
For judging, a sheet is divided into 20 by 20 *parts*, each read at its middle. The *three spots* are
the highlight, the midtone and the shadow that the debrief compares.

The proofs cover the rules in site/src/rules, and what a tick of the tray's clock may save. These
gaps apply to every row below:

- **The rest of the page is only tested.** That's what each control does, all that's drawn and said,
  the tray's clock, and saving and loading.
- **Two presses within milliseconds, in different windows, can clash.** One can undo the other, even
  on another negative.
- **The proofs take each negative as it's painted,** and don't rule out a crash, such as from a sum
  that's too large.

| Rule | Proved | Only tested |
|-|-|-|
| Exposures add together in any order | The light on a patch is the sum of its exposures' light, and any order gives the same tone. That holds for every patch of a sheet or a strip | That time and stops trade exactly, and where the card's shadow and a strip fall |
| More light never makes a patch paler | Developed alike, it's never paler for another exposure, a longer time, a wider lens, less of the card, a smaller wand, a larger hole or a clearer negative | That light does darken it, as far as black, and that harder filters give more contrast |
| A wand and a hole make an unshaded exposure | With the same place, size and settings, the two give every patch the tone that one unshaded exposure would. The wand passes no light inside its soft edge, half at its rim and all beyond | That the edge fades evenly in between |
| Nothing shows until the sheet is developed | Paper is white until it has had over six seconds in the developer. It reaches the line only through the tray, with its exposures unchanged. Its time there starts at 0, never runs backward, and stands still during a pause | |
| Each piece comes out of a fixed allowance | Each negative has three sheets and four strips, used or not, and all can be used. Only unexposed paper goes back. Starting again gives a full box only along with the next frame. Work on one negative leaves the others alone | That a reload or a second tab gives none back |
| A sheet that's printed again moves the right way | Developed alike, it has exactly the old one's tones at Same light, is nowhere paler with more light, and nowhere darker with less. A new time is worked out to the nearest second, is split only over 60 s, and keeps its lens, filter and tool. Printing again never changes a print on the line, exposed paper or the frame | That every exposure is repeated with its new time, in order. That it goes ahead whenever it should, and never for a strip |
| A tab that's behind spoils no paper | Once a tab is found to be behind the saved work, its step changes nothing, and it can't start again | Finding that it's behind, and catching up |
| A running tray undoes no step | A tick saves nothing but a clock. A clock gives its paper the time that it has counted, and lifts it out just when that has passed 4:00. It does nothing during a pause, to paper that's out of the tray, or to another negative. An exposure that's taken is added to the paper that the student saw on the easel | That each piece has its own clock, saved apart from the work. That steps outlast a tick or a lift at 4:00 in another window |
| Every target is made with the student's settings | For all fifteen targets, following the recipe on one sheet gives that very print, and it's judged a match | That the page's controls can follow all fifteen recipes |
| The blame is fair | Exposure is never blamed if the whole print had the target's amount of light, through any filters. Contrast is never blamed if it had only the target's filter, or exactly the target's light. Neither blame depends on the exposures' order or the time in the developer. The midtone's light, or a part's grade, is found wrong just when it's beyond its limit. The softest and the hardest grades are found correctly. Development is blamed just when it took under 0:50 or over 2:15 | That an unshaded print that's blamed really differs from the target. That a recipe still matches with all its times a little longer or shorter. Which is blamed when small errors of both exposure and filter add up |
| A match looks like the target | Fully developed, a match is within 9 points of the target at the three spots and at the middle of every part. It can be further out in between. The table of tones is within 9 after 1:00 to 2:00 in the developer, and otherwise within 13. Each part had from two thirds of the target's light to half as much again | That the three spots really are a highlight, a midtone and a shadow, where a part's middle is, and which is the worst spot on a tie |
| The debrief points to the right parts | If the midtone had light, and wasn't spoiled by a round tool alone, a part is found too pale or too dark just when, compared with the midtone, it had too little light or too much. One that's labeled "Too pale" really had less light than the target's, and one that's labeled "Too dark" had more. A match has none. A band that's found holds just those parts | When the debrief names a band, and when the labels read "Burn in" and "Hold back" instead. That the outlines leave the tones inside them alone, on one print at two widths |
| The owl and the moon get fair advice | Each is found at fault just when its part is outlined, and never on another negative. One that's found to have had too little light really had less than its share, compared with the midtone, and one with too much had more | By how many stops, and when the debrief says to check the tools |
| A round tool over the midtone isn't taken for a wrong time | It's found just when the midtone's light is beyond its limit, and wouldn't be with the wand counted in full and the hole not at all. No part or subject is then found at fault, and exposure is still blamed | The words, and that the rings and the table stay |
| Stars are earned and kept | The first matching sheet decides an attempt's stars. No step lowers a negative's best, and starting again doesn't change it | |

## Choices that the brief left open

- **The allowance is for one attempt at one negative,** as the owner has confirmed. Starting again
  throws away its prints and loads a denser or thinner frame, so that the last time no longer works.
  Each negative has three frames, which then come round again and still earn stars, since this is
  practice. Stars are kept.
- **Exposed paper can't be thrown away,** and has to be developed first, as the owner has confirmed.
- **Any host of static files counts as "no server",** as the owner has confirmed. The page doesn't
  open from a file.
- **A match** has the midtone's light within about a fifth of a stop, the shading within about a
  third, the nearest grade right, and 0:50 to 2:15 in the developer. Small errors can add up, so its
  tones also have to be within 9 points of the target's, at the three spots and at the middle of
  every part. They're read in whole points, as if it were fully developed. A faint seam within that
  limit can still match. Any way of getting there counts, such as another lens opening or a mixture
  of two filters. Bad shading counts as exposure.
- **If only the 9 points fail,** the debrief names whichever of the three spots is furthest out, and
  blames exposure or contrast, whichever moved it further. If those three pass, it names the "worst
  spot": the part's middle that's furthest out, and on a tie the topmost, and then the leftmost. A
  wrong time in the developer is blamed as well, and hides neither.
- **A worst spot gets a fourth row** in the table of tones and, with Markings on, a ring on both
  pictures. Like the other rows, it shows the tone that's on the paper, however that was developed.
- **A ring's label** goes in the nearest place where it's whole, and clear of the rings and the
  other rings' labels. A stem joins it to its ring. It may still lie over a band's time.
- **Prints on the line are judged afresh,** even if a new rule costs them their stars. Stars from
  earlier attempts stay.
- **A grade is uneven** when the lit parts don't all have the same nearest grade. The debrief then
  gives the softest and the hardest, and says to use one filter. A part with no light has no grade.
- **Shading is judged in twentieths** of the sheet each way, at the middle of each part. A part is
  too pale or too dark compared with the midtone, so a wrong time alone makes none so, and none is
  judged if the midtone had no light. Light is rounded down to ten-thousandths of the target's. The
  debrief names a band only when the print has one of the two faults, in one unbroken band of the
  full width or height that isn't the whole sheet.
- **Markings outlines those parts** on the student's sheet, in dashed blue if they're too pale and
  solid yellow if they're too dark, with a key above it. Strips and the saved picture get none.
- **Each outline has a label,** which keeps clear of the other markings, and goes beside an area
  that it would hide. Where they leave it no room, only the key names that outline.
- **The labels and the key read "Too pale" and "Too dark"** only when the midtone had about the right
  light, and neither contrast nor development is blamed. Otherwise they read "Burn in" and "Hold
  back", which the lesson explains.
- **Strips get no verdict,** and the target's recipe is shown only after a match or the last sheet.
- **The card moves between exposures,** in twentieths of the easel, and is put away when the paper
  is developed. A band's label gives the time at its middle, where a raised card's soft shadow
  counts in part. Labels shrink to fit, so on a phone a crowded one is very small.
- **A round tool** starts at medium size in the middle of the easel. It moves by a drag, by its two
  sliders, or by the arrow keys once the easel has the focus. The card's keys do nothing while it's
  chosen. The negative shows faintly through its shadow until the lamp is on, so that it can be aimed.
- **A locked control keeps the focus,** and Tab still reaches it. That goes for all of them while the
  lamp is on, and for the strip's slider once the strip has been exposed.
- **A finger sets a slider** by a tap, or once it has gone 10 pixels sideways. One that scrolls the
  page changes nothing, and a drag that's interrupted is undone.
- **A center on the paper's edge** counts as on the paper. On the right or the bottom edge, it's read
  just inside.
- **A center's label** has a stem to a small circle. It's always whole, and takes the nearby place
  that hides least of the other centers and markings. A band's label moves to the top of its band if
  that keeps a center in view. The rings' labels stay where they are, and may lie over a center.
- **Print again brings the easel into view,** and gives the bench the focus. For half a second the
  easel and the sliders take no press, so that a double tap can't move them. It's still offered
  after a match, while there's paper.
- **The tray's clock** runs about eight times too fast. It waits while the tab is hidden, or the
  lesson or another negative is open, unless a second window shows the tray. A pause is saved, and
  holds in every window. The paper is lifted out for you at 4:00.
- **The paper is idealized.** Every filter gives the same middle gray, where real grades 4 and 5
  need more time. There's no reciprocity failure or dry-down, and fixing and washing are left out.
- **Work is saved in the browser** at every step, and a tray's clock by itself at every tick. In a
  tab that slept through another's work, the first click only brings it up to date. A browser that's
  killed may lose its last minute, and one that can't save says so, and forgets on a reload. Either
  gives that paper back.
- **A save that can't be read,** or that breaks the allowance, isn't loaded. All five negatives start
  afresh, and the page says so until work is next saved. A tab that was already open keeps its work.
  The page as it was before the round tools can't read what this one saves.

## The code

In site/src, rules/ has the physics, the allowance and the judging, with their claims. scenes/
paints the photographs, state/ holds what the page remembers, and views/ draws it.

The page uses Stet's look, tabs, dialog, shortcuts, icons, data_table and zoomable. It leaves out
tooltips and toasts, since its hints should stay in view, on a touch screen too. The card isn't
panes' divider, which is a thin line that moves by pixels, since the card is held anywhere and stops
at notches. The round tools don't use extra/gestures, which pans and zooms by pixels, for the same
reason. Print again's choice is the browser's own select, and not one from menus or combobox, since
its seven options are plain words. The sliders are the browser's own too, since range_slider has two
thumbs.
