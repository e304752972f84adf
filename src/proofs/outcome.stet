// What a caller learns from a request, for the proofs that compare two of them.
import ../refusal { Refusal }

// A refusal could give something away too, so it's compared in full.
pub type Outcome = replied(Text) | refused(Refusal)
