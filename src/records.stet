// How far a sender is trusted.

// A percentage. It stays under twice a newcomer's, so no sender ever weighs as much as two of them.
pub type Trust = Int where 0 < it < 100

pub const newcomer_trust: Trust = 50

// Witnesses need this much between them to settle anything.
pub const credible_trust: Trust = 40
