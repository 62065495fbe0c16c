# Reviews

## 2027-01-08, at 22685ba

### What was tried

The built page was driven in headless Chromium, with real clicks, taps and keys.

- **Print again:** 21 random sheets, over all five negatives and all seven choices. The new times
  were compared with a separate model, and every pixel with the old sheet's. Also the last sheet, an
  exposed piece on the easel, and a double click or tap at many scroll positions on a phone.
- **The proved rules, on the canvas:** reversed exposures, and a wand with a hole.
- **The debrief:** its advice followed from each recipe mistimed by up to a stop, on all fifteen
  frames, and a search of each frame 1 for the worst match with one extra hole or flat card.
- **Saving:** a reload in the tray, a save cut short, full storage, a killed browser, and two windows.
- **Keys** under the lesson and held down, a sheet of 120 exposures, and 900 random steps.

One bug was found.

### Bug: an exposure is sometimes lost while another window has paper in the developer

**Input.** Open the page in two windows, both in view.

1. In the first, choose Misty wood, take a sheet, and set 2 s.
2. In the second, on Lighthouse, take a sheet, expose it, press Develop, and leave the clock running.
3. In the first, press Expose about once a second, and watch the easel's label.

**The right answer.** Every exposure adds 2 s. SPEC.md says that exposures add together, and
README.md that work is saved at every step, and that a step changes no other negative's box.

**What it did.** In 5 of 320 presses, the lamp came on, but the exposure was then gone from both the
easel and the save. For example, the twelfth press left the label at "22 s", and not "24 s". There
was no warning, so a student would develop a sheet that's short of light. It depends on timing, so
repeat it a few hundred times. With the second window's tray paused, none of 110 was lost.

### For the owner to decide

These follow the rules as they're written, but could cost a student a sheet or a print.

1. **Following the debrief exactly can still miss, since times are rounded.** Owl and moon, frame 3,
   at f/8 and grade 1, with the target's tools: 11 s, 11 s and 22 s has "about 1 stop too much
   light". "1 stop less" gives 6 s, 6 s and 11 s, which has "about ⅓ of a stop too much". So does
   7 s, 7 s and 14 s at "⅓ stop less". Those were the only two misses among the mistimed recipes.
2. **Print again can spend a sheet and change nothing.** Lighthouse, 1 s at f/2.8, has too little
   light. "⅓ stop more" gives 1 s again, without a word, and that sheet can't be put back.
3. **A tool over the midtone gets advice about the parts that were right.** Lighthouse, grade 2, with
   the right 14 s, and 14 s more through a small hole at 50% across and 40% down: the debrief
   suggests halving the time, and calls other parts too pale, though the highlight and the shadow
   are "The same". The owl's recipe, with the wand left where it starts, is told to burn the moon in
   less, though the moon is "The same" too.
4. **"Check the tool and the lens" is also said when only the time is wrong.** Lighthouse, frame 2,
   1 s at f/8, unshaded, gets it, and no word about the time.
5. **A match can be 14 points out between the places that are read.** Misty wood, frame 1, at f/11
   and grade 4: 12 s, and 3 s through a small hole at 90% across and 90% down, earns three stars.
   About 500 of its 540,000 pixels are over 9 points out.
6. **A killed browser can lose a finished print.** Killed a few seconds after a three-star match, it
   came back with no stars, and that sheet in the tray at 0:21. README.md warns of this.
7. **An exposed piece on the easel turns Print again off,** where the ticket puts "a piece" back.
   That's the open question at the top of README.md.

## 2027-01-08, a second look, at baf6e64

The code is as it was for the review above, so that one's bug still stands.

### What was tried

The released page was driven in headless Chromium, where the first review hadn't looked.

- **Strips and labels:** 60 random sets of exposures, each on a strip and on a sheet. Every pixel of
  a strip was compared with the sheet's, 497 labels with a separate model, and the table of tones
  with the canvas.
- **All fifteen recipes,** by the page's controls, with Start again between them. Each gave the
  target's very pixels.
- **The debrief** on mixed filters, on the edges of the time in the developer, on the lake's card,
  and on tools of the wrong size.
- **Hands:** keys along with the controls, drags during the lamp and off the easel, scrolling by
  touch, the loupe through a resize, and Save this print.
- **Getting the work back:** Back and Forward, a hidden tab, blocked storage, Start again and the
  lift at 4:00 in two windows, and a tab of the page from before the round tools. That tab couldn't
  overwrite the newer save.
- **Loading:** a missing worker or Wasm file, a subfolder, a host that goes away, quick changes of
  negative, and a processor six times slower. Also widths from 320 pixels, and forced colors.

One small bug was found.

### Bug: after an exposure by the E key, the slider that was in use stops answering the keys

**Input.** On Lighthouse, at the starting 4 s:

1. Take a strip, expose it, and Tab to the card's slider.
2. Press the right arrow four times, press E, and wait for the lamp to go off.
3. Do step 2 three more times.

**The right answer.** The card covers 80%, and there are five bands, from "4 s" to "20 s". The lesson
offers E for exposing, and the student never left the slider. The Expose button and a round tool on
the easel both keep the focus through an exposure.

**What it did.** The first E left nothing with the focus, and the focus didn't come back with the
lamp off. The later arrows did nothing, though E still exposed. The card stayed at 20%, and the strip
was spent on two bands, "4 s" and "20 s". It happens every time, and also from the time's slider, a
round tool's slider and a filter's button.

### For the owner to decide

These break no written rule. The numbers go on from the list above.

8. **On a phone, a scroll that starts on a slider changes it.** At 390 pixels, a swipe straight up
   from the time's track scrolled the page, and also turned 4 s into 43 s. The card went from 0% to
   70% that way, and the strip and the wand moved too. Chromium does this to any slider, but here
   they fill the width, and the student scrolls over them to get back to Expose.
9. **With two filters, the closer print can be the one that fails.** On Lighthouse at f/8, 7 s at
   grade 2 and 7 s at grade 3 is within 4 points at every pixel, and is "Too hard by 1 grade". But
   8 s at grade 0 and 6 s at grade 5 is up to 9 points out, and matches. With 7 s of each of those,
   the debrief says that it "bleaches the highlights", while its table has the highlight "3 darker".
10. **A tool that's only the wrong size gets no word about its size.** The owl's recipe with the large
    wand gets "parts of the print are too pale. Give that a larger share of the light." The small
    wand and the medium hole get the opposite. "Check each tool's place and size" takes both faults
    at once, though README.md reads as if it were always said.
11. **The page doesn't open from a file.** SPEC.md says "with no server", but the released index.html
    then shows only "This page doesn't run from a file. Put it on a web server." Any host of static
    files will do, as README.md says.
12. **It overwrites whatever else the same site has saved as "course".** With "PHOTO-101" stored under
    that name, the page said that the student's work couldn't be read, and its first step replaced
    the value. That matters if it shares an address with a school's other pages.
13. **In forced colors, as in Windows' high contrast, the card can't be seen.** Only its grip shows,
    so the covered part of the easel looks like the rest. The swatches in the table are all white.
14. **The card's keys don't work where a bracket needs Option,** as on a German Mac. A simulated
    Option-6, which types "]" there, did nothing.
