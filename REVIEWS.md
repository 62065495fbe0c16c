# Reviews

## 2027-01-08, at 22685ba

### What was tried

The built page was driven in headless Chromium, with real clicks, taps and keys.

- **Print again:** 21 random sheets, over all five negatives and all seven choices. The new times
  were compared with a separate model, and every pixel with the old sheet's. Also the last sheet, an
  exposed piece on the easel, and a double click or tap at many scroll positions on a phone.
- **The proved rules, on the canvas:** reversed exposures, and a wand with a hole.
- **The debrief:** its advice followed from each recipe mistimed by up to a stop, on all fifteen
  frames, and a search of each frame 1 for the worst match with one extra hole or flat card.
- **Saving:** a reload in the tray, a save cut short, full storage, a killed browser, and two windows.
- **Keys** under the lesson and held down, a sheet of 120 exposures, and 900 random steps.

One bug was found.

### Bug: an exposure is sometimes lost while another window has paper in the developer

**Input.** Open the page in two windows, both in view.

1. In the first, choose Misty wood, take a sheet, and set 2 s.
2. In the second, on Lighthouse, take a sheet, expose it, press Develop, and leave the clock running.
3. In the first, press Expose about once a second, and watch the easel's label.

**The right answer.** Every exposure adds 2 s. SPEC.md says that exposures add together, and
README.md that work is saved at every step, and that a step changes no other negative's box.

**What it did.** In 5 of 320 presses, the lamp came on, but the exposure was then gone from both the
easel and the save. For example, the twelfth press left the label at "22 s", and not "24 s". There
was no warning, so a student would develop a sheet that's short of light. It depends on timing, so
repeat it a few hundred times. With the second window's tray paused, none of 110 was lost.

### For the owner to decide

These follow the rules as they're written, but could cost a student a sheet or a print.

1. **Following the debrief exactly can still miss, since times are rounded.** Owl and moon, frame 3,
   at f/8 and grade 1, with the target's tools: 11 s, 11 s and 22 s has "about 1 stop too much
   light". "1 stop less" gives 6 s, 6 s and 11 s, which has "about ⅓ of a stop too much". So does
   7 s, 7 s and 14 s at "⅓ stop less". Those were the only two misses among the mistimed recipes.
2. **Print again can spend a sheet and change nothing.** Lighthouse, 1 s at f/2.8, has too little
   light. "⅓ stop more" gives 1 s again, without a word, and that sheet can't be put back.
3. **A tool over the midtone gets advice about the parts that were right.** Lighthouse, grade 2, with
   the right 14 s, and 14 s more through a small hole at 50% across and 40% down: the debrief
   suggests halving the time, and calls other parts too pale, though the highlight and the shadow
   are "The same". The owl's recipe, with the wand left where it starts, is told to burn the moon in
   less, though the moon is "The same" too.
4. **"Check the tool and the lens" is also said when only the time is wrong.** Lighthouse, frame 2,
   1 s at f/8, unshaded, gets it, and no word about the time.
5. **A match can be 14 points out between the places that are read.** Misty wood, frame 1, at f/11
   and grade 4: 12 s, and 3 s through a small hole at 90% across and 90% down, earns three stars.
   About 500 of its 540,000 pixels are over 9 points out.
6. **A killed browser can lose a finished print.** Killed a few seconds after a three-star match, it
   came back with no stars, and that sheet in the tray at 0:21. README.md warns of this.
7. **An exposed piece on the easel turns Print again off,** where the ticket puts "a piece" back.
   That's the open question at the top of README.md.
