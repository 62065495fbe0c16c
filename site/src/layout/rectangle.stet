// The room that a label or a marking takes up on the paper, in patches.

pub data Rectangle { left: Int, top: Int, right: Int, bottom: Int }

pub fn Rectangle.is_clear_of(self, other: Rectangle) -> Bool {
  @right <= other.left or other.right <= @left or @bottom <= other.top or other.bottom <= @top
}

// How many patches it shares with each of the others, all told.
pub fn Rectangle.overlap(self, others: [Rectangle]) -> Int {
  others.sum(other => {
    across = min(@right, other.right) - max(@left, other.left)
    down = min(@bottom, other.bottom) - max(@top, other.top)
    max(across, 0) * max(down, 0)
  })
}

pub fn Rectangle.nearest_to(self, x: Int, y: Int) -> (Int, Int) {
  (x.clamp(@left, @right), y.clamp(@top, @bottom))
}

pub fn square(x: Int, y: Int, reach: Int) -> Rectangle {
  Rectangle { left: x - reach, top: y - reach, right: x + reach, bottom: y + reach }
}
