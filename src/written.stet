// Lets a claim say what's in a file that's passed to `add` a piece at a time, and is never held.

// The pieces so far. They're only for proofs, and cost nothing.
pub type Written { pub readonly bytes: ProofOnly<List<u8>> }

pub fn Written.new() -> Written {
  claim result.bytes.size == 0

  Written { bytes: proof_only([]) }
}

// A function that returns a Written has to pass every piece to `add` by way of this one. No proof
// would see a piece that went around it, so the tests compare each whole file with a plain one.
pub inline fn Written.add<E>(edit self, piece: [u8], add: fn([u8]) fails E) {
  claim if succeeds { @bytes == old @bytes + piece }

  add(piece)
  @bytes = proof_only(@bytes + piece)
}
