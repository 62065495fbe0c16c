import ../sheets { Sheet, burned_lake }

const less = "Give that a smaller share of the light."
const more = "Give that a larger share of the light."
const both = "some areas are too pale and others too dark. Check where the card's edge lay, and raise the card to soften it."

test "bad shading is placed where it lies, or not at all" {
  (sheet, complaint) = each(
    (burned_lake(45), "the band from 40% to 60% of the way down is too dark. {less}"),
    (burned_lake(50), "the band from 50% to 55% of the way down is too dark. {less}"),
    (burned_lake(70), "the band from 40% to 45% of the way down is too pale. {more}"),
    (sheets.straight_lake(), "the band from 0% to 45% of the way down is too pale. {more}"),
    (
      sheets.pears_with_a_dark_middle(),
      "the band from 40% to 60% of the way across is too dark. {less}",
    ),
    (sheets.lighthouse_with_dark_ends(), "parts of the print are too dark. {less}"),
    (burned_lake(30, seconds: 5), "{both}"),
  )

  found = sheet.job.judge(sheet.print())
  expect verdict(found) == "Exposure was to blame."
  expect explain(found, :exposure)
    == "The midtone had about the right amount of light. Compared with it, {complaint}"
}

test "a card within a notch of the target's gets no complaint" {
  sheet = burned_lake(each(55, 60, 65))
  found = sheet.job.judge(sheet.print())
  expect verdict(found) == "That's a match. Frame it."
  expect explain(found, :exposure) == "The midtone had about the right amount of light."
}
