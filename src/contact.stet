// Whether the instrument is within reach, and since when it hasn't been.

// What the link has at one moment.
pub type Connection = closed | first | reopened

// Anything but `steady` is an outage, which began at `since`.
pub type Contact = steady | lost(since: Duration) | pausing(since: Duration, until: Duration)

// An outage is over only when a connection is seen to have lasted through its pause, so one that
// keeps closing can't make the outage start afresh.
pub fn Contact.after(self, connection: Connection, now: Duration, pause: Duration) -> Contact {
  claim (result is :lost(_)) == (connection is :closed)

  claim (result is :steady) == match connection {
    :closed => false
    :first => true
    :reopened => self is :steady or (self is :pausing(_, until) and now >= until)
  }

  claim if result is :lost(began) | :pausing(began, _) {
    if self is :lost(since) | :pausing(since, _) { began == since } else { began == now }
  }

  claim if result is :pausing(_, until) {
    result == self or (self is :lost(_) and until == now + pause)
  }

  match connection {
    :first => :steady
    :closed => :lost(if self is :lost(since) | :pausing(since, _) { since } else { now })
    :reopened => match self {
      :lost(since) => :pausing(since, now + pause)
      :pausing(_, until) if now < until => self
      :pausing(_, _) | :steady => :steady
    }
  }
}
