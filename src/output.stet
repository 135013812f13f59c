// Lets a claim say which bytes a function has passed to its `add`.
import io

// The bytes that have been passed so far. They aren't kept when the program runs.
pub type Written = ProofOnly<List<u8>>

// A proof only knows of the calls of `add` that go through here.
pub inline fn put(bytes: [u8], edit written: Written, add: fn([u8]) fails io.Error) {
  add(bytes)
  written = proof_only(written + bytes)
}
