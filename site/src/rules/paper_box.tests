import ../sheets { flash }

fn after(steps: [Step]) -> PaperBox {
  var box = PaperBox()
  for step in steps { box.perform(step) }
  box
}

test "a sheet goes from the box to the line with all that was done to it" {
  box = after([:take_out(:sheet), :expose(flash), :expose(flash), :dip, :soak_until(70), :lift])
  expect box.prints == [Print { paper: Paper { cut: :sheet, exposures: [flash, flash] }, bath: 70 }]
  expect (box.sheets_left, box.strips_left) == (2, 4)
}

test "the box runs out after three sheets and four strips" {
  var box = PaperBox()
  for _ in 0..9 {
    for cut in [Cut.sheet, :strip(0)] {
      for step in [Step.take_out(cut), :dip, :lift] { box.perform(step) }
    }
  }

  expect box.prints.size == 7
  expect (box.sheets_left, box.strips_left) == (0, 0)
}

test "only unexposed paper can be put back" {
  expect after([:take_out(:strip(3)), :put_back]).strips_left == 4
  expect after([:take_out(:strip(3)), :expose(flash), :put_back]).strips_left == 3
  expect after([:take_out(:sheet), :dip, :put_back]).sheets_left == 2
}

test "a strip can be moved only until it's exposed" {
  box = after([:take_out(:strip(3)), :move_strip(5), :expose(flash), :move_strip(9)])
  expect box.bench.cut() == some(:strip(5))
}

test "paper in the tray takes no more light, and its clock never runs backward" {
  box = after([:take_out(:sheet), :dip, :soak_until(9), :expose(flash), :dip, :soak_until(2)])
  expect box.bench == :tray(Print { paper: Paper { cut: :sheet }, bath: 9 })
}

test "a save is read back whole, unless its paper doesn't add up to the allowance" (
  steps: List<Step>,
) {
  box = after([Step.take_out(:strip(3)), :expose(flash), :dip, :soak_until(70), :lift] + steps)
  saved = json.encode(box)
  expect json.try_decode<PaperBox>(saved) == some(box)
  for (field, left) in [("sheets_left", box.sheets_left), ("strips_left", box.strips_left)] {
    for wrong in [left - 1, left + 1] {
      forged = saved.replace("\"{field}\":{left}", "\"{field}\":{wrong}")
      expect json.try_decode<PaperBox>(forged) is none
    }
  }
}

test "a save that says nothing of a pause is read as running" {
  saved = `{"sheets_left":3,"strips_left":4,"bench":"clear","prints":[]}`
  expect json.try_decode<PaperBox>(saved)?.is_paused == some(false)
}

const one_sheet: List<Step> = [:take_out(:sheet), :expose(flash), :dip, :soak_until(70), :lift]

test "a sheet that's printed again is just as if it had been exposed by hand" {
  longer = Exposure { ..flash, seconds: 8 }
  expect after(one_sheet + [Step.print_again(0, :stop_more)])
    == after(one_sheet + [Step.take_out(:sheet), :expose(longer)])
}

test "printing again first puts back a blank piece, even the last sheet" {
  (earlier, cut, sheets_left) = each(
    (one_sheet, Cut.strip(7), 1),
    (one_sheet, Cut.sheet, 1),
    (one_sheet + one_sheet, Cut.sheet, 0),
  )

  box = after(earlier + [Step.take_out(cut), :print_again(0, :same)])
  expect box.bench == :easel(Paper { cut: :sheet, exposures: [flash] })
  expect (box.sheets_left, box.strips_left) == (sheets_left, 4)
}

test "printing again changes nothing if there's no sheet for it, or work is on the bench" {
  cases: List<(List<Step>, Obstacle)> = [
    ([:take_out(:strip(7)), :expose(flash)], :exposed_paper),
    ([:take_out(:sheet), :expose(flash)], :exposed_paper),
    ([:print_again(0, :stop_less)], :exposed_paper),
    ([:take_out(:strip(7)), :expose(flash), :dip], :paper_in_tray),
    (one_sheet + one_sheet, :no_sheets),
    (one_sheet + one_sheet + [Step.take_out(:strip(7))], :no_sheets),
    (one_sheet + [Step.take_out(:sheet), :expose(flash)], :no_sheets),
  ]

  for (steps, obstacle) in cases {
    expect after(one_sheet + steps).obstacle_to_reprinting() == some(obstacle)
    expect after(one_sheet + steps + [Step.print_again(0, :same)]) == after(one_sheet + steps)
  }
}

test "only a sheet that's on the line can be printed again" {
  steps = one_sheet + [Step.take_out(:strip(7)), :expose(flash), :dip, :lift]
  expect after(steps + [Step.print_again(each(-1, 1, 2), :same)]) == after(steps)
}
