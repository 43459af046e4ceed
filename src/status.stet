// Whether the chamber is sitting, and how the bell and the count change that.

// The bell rings from `started` until just before `ends`.
pub data Bell { started: Moment, ends: Moment }

pub type Status = adjourned | sitting | ringing(Bell) | suspended

// The status once the time is `now`, if nothing else has happened.
pub fn Status.at(self, now: Moment) -> Status {
  claim if self is :ringing(bell) and now >= bell.ends {
    result == :suspended
  } else {
    result == self
  }

  match self {
    :ringing(bell) if bell.ends <= now => :suspended
    else => self
  }
}
