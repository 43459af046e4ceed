// Whether the latest swipe from a door was refused, so that the pages can warn of a wrong count.
// It's kept in memory, since the usual cause is that nothing can be saved.

pub locked port Refusals = LatestSwipe { note, is_swipe_refused }

pub type LatestSwipe { pub is_refused: Bool = false }

pub fn LatestSwipe.note(edit self, is_refused: Bool) { @is_refused = is_refused }
pub fn LatestSwipe.is_swipe_refused(self) -> Bool { @is_refused }
