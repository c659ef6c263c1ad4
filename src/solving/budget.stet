// Counts the work that --limit bounds.

// The work that may still be done, in steps. A step is one look at one phrase and its translation,
// in one order. It's tested before each guess, so the last guess may overdraw it.
pub data Budget { steps: Int }

pub fn Budget.is_spent(self) -> Bool { @steps <= 0 }

pub fn Budget.spend(edit self, steps: Int) { @steps -= steps }
