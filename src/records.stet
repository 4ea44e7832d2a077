// A sender's record, which says how far they're trusted.
import server/store

// A percentage. It stays under twice a newcomer's, so no sender ever weighs as much as two of them.
pub type Trust = Int where 0 < it < 100

// Witnesses need this much between them to settle anything. A newcomer has 50, and keeps enough
// after being contradicted once.
pub const credible_trust: Trust = 40

// Older marks are forgotten, so that nobody lives on a good name, or is stuck with a bad one.
const remembered_marks = 20

// What other witnesses made of one report.
pub type Mark = upheld | contradicted

pub type Record { marks: List<Mark> = [] } where marks.size <= remembered_marks

pub Record is store.Row

pub fn Record.new() -> Record { Record {} }

pub fn Record.add(edit self, mark: Mark) {
  @marks = (copy @marks.last_items(remembered_marks - 1)) + [mark]
}

pub fn Record.count(self, mark: Mark) -> Size { @marks.count(each => each == mark) }

// The share of marks that are good, as if everyone began with two of each kind.
pub fn Record.trust(self) -> Trust { 100 * (@count(:upheld) + 2) / (@marks.size + 4) }

// Takes the numbers of other witnesses who agree and disagree with a report. It's only contradicted
// by a side that's larger than its own, so one person's word never harms another's record.
pub fn mark_for(agreeing: Size, disagreeing: Size) -> Mark? {
  if agreeing > disagreeing { return :upheld }
  if disagreeing > agreeing + 1 { :contradicted } else { none }
}
