// A limit of the language that some proofs have to state. Only claims use this.

// No list can have more items than this while a program runs. A list in a spec function or a lemma
// has no limit, so a proof has to say that one is within this before it passes it to ordinary code.
pub const max_list_size = 1 << 48
