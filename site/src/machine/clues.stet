import ../rules/grid { Lights }

// What a board tells of the picture that's to be drawn: outlines on its cells, goals under the
// totals, or both.
pub type Clues = no_picture | outlines(Lights) | goals(Lights) | outlines_and_goals(Lights)

// The picture, if it's there for anyone to see.
pub fn Clues.shown_picture(self) -> read Lights? {
  if self is :outlines(picture) | :outlines_and_goals(picture) { picture } else { none }
}

pub fn Clues.has_goals(self) -> Bool { self is :goals(_) | :outlines_and_goals(_) }
