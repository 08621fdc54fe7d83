// A panic or a hang would stop the caller's program, so every guard in the package has to be
// proved, and every loop has to be proved to end.
//
// These lines are here, and not in lockstep.stet, since there `stet add` would make each importer
// wait minutes for the same proofs.
must only panic explicitly
must terminate

import ./lockstep
