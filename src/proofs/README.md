# Before you remove a proof step
Some steps and invariants, here and in the code, have a comment that says they're kept for a user's release. The package's own proofs pass without them, so they look needless. Keep them all the same.

When a program that uses this package is released, it proves the package's claims again. It does that with its own types, and with none of the proofs that this project has cached. A search that's merely long here may reach its limit there, and then the user's program can't be released, which breaks rule 9 in NOTES.md. Those steps keep the searches short. Their comments also stop `stet prove --prune` from deleting them.

So `stet prove` can't tell you that a change to the code or the proofs is safe. The scripts test/release_*.sh and slow/releases.sh can, since they release programs from fresh projects. The gate runs only those in test/, so run slow/releases.sh yourself.
