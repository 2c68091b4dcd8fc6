A correct driver:
  no reports
It flushes the header, and forgets the payload:
  step 3: error: stale read: nic's read of tx may miss unflushed stores to tx (0x1040..0x1100). Missing: a flush before the transfer.
It flushes twice, to be safe:
  step 3: warning: needless flush: the flush of 0x1000..0x1100 has nothing to write back.
It refills the buffer before the card is done:
  step 4: error: early reuse: the store to 0x1000..0x100e changes tx (0x1000..0x100e) while nic is reading it. Missing: a wait for nic to finish.
It invalidates before the card writes, and not after:
  step 9: error: stale read: the load of 0x2000..0x200e may get rx (0x2000..0x200e) as it was before nic wrote it. Missing: an invalidation after nic finished.
It keeps a counter in the receive buffer's last line:
  step 7: error: early reuse: the store to 0x25e0..0x25e8 dirties a line of rx (0x25c0..0x25dc) while nic is writing it. Missing: a wait for nic to finish.
