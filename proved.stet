// A list of the package's laws, which are in laws/. A law runs the real code on any input, and
// claims what comes of it. No program calls one, and the package's users can't import them. The
// lemmas in proofs/ are another thing: each of those files only helps to prove one module's own
// claims.
//
// What a single call does is claimed in bufcheck.stet, in the words of claims.stet. That leaving
// out repeats costs no buffer a problem is claimed by `Stretch.drop_repeats`, in repeats.stet.

// A missing flush is reported.
import ./laws/flushes

// Touching a buffer while a device is writing it is always reported.
import ./laws/touches

// A correct handover gets no error. This follows one line.
import ./laws/handovers

// If no report is a danger, nobody read an old byte: for a whole Checker, and for one line.
import ./laws/machine
import ./laws/hardware

// Smaller laws about one line, such as that a needless flush changes nothing.
import ./laws/one_line
