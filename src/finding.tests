// Reported tests, for trying the rules without a server.

// The test was started at one time, and reported at another.
pub fn worked(card: Card, started: u8 = 1, reported: u8 = 2) -> Finding {
  Finding { card, has_worked: true, started: started.zero_pad(3), reported: reported.zero_pad(3) }
}

pub fn failed(card: Card, started: u8 = 1, reported: u8 = 2) -> Finding {
  Finding { ..worked(card, started, reported), has_worked: false }
}
