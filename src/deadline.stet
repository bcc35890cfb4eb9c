// A run has one deadline, which its rounds share with each other and with the save.

// A run has 10 seconds, which also have to cover its last draft and writing the pictures.
const patience = 8s

pub fn deadline_from_now() -> MonotonicTime { Clock.monotonic() + patience }
