// What's held between the lens and the paper.
import ./card { Card, Patch, Share }

pub type Tool = | card(Card)

// How much of the light gets past the tool to a patch.
pub fn Tool.share_at(self, patch: Patch) -> Share {
  match self {
    :card(held) => held.share_at(patch)
  }
}

pub fn Tool.as_card(self) -> Card? {
  if self is :card(held) { held } else { none }
}

// Whether its shadow is the same all the way down each column.
pub fn Tool.is_sideways(self) -> Bool { self is :card(held) and held.side.is_sideways }

// Whether it differs only by a card that's been drawn back.
pub spec fn Tool.is_as_open_as(self, other: Tool) -> Bool {
  match (self, other) {
    (:card(one), :card(two)) => one.reach <= two.reach and one == Card { ..two, reach: one.reach }
  }
}
