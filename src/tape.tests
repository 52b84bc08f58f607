// The terms of the first turn that was recorded, so that a test can try the edges of its margins.
pub fn first_terms(tape: Tape) -> Terms? { (try tape.turns[..tape.size].first()).terms }
