// The ways that a step or a stop can fail.

// Why a device didn't answer. The last three come from a wait that was interrupted, or that broke.
pub type Cause = failed | timed_out | canceled | malformed

// After a sensor fault, the command has been written uncorrected. After a timer fault, the timer
// may still have its earlier value. If both devices fail, the timer's fault is the one that's
// reported.
pub type Fault = sensor(Cause) | timer(Cause)

pub Fault is Shown {
  fn text(self) -> Text {
    match self {
      :sensor(cause) => "couldn't read the motor's current ({cause}), so the duty is uncorrected"
      :timer(cause) => "couldn't write the timer's compare value ({cause})"
    }
  }
}
