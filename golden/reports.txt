step 2: error: stale read: nic's read of tx may miss unflushed stores to tx (0x0..0x40). Missing: a flush before the transfer.
step 3: error: early reuse: the store to 0x8..0xc changes tx (0x8..0xc) while nic is reading it. Missing: a wait for nic to finish.
step 6: error: stale read: the load of 0x0..0x4 may miss stores to tx (0x0..0x4) that an invalidation discarded. Missing: a flush before that.
step 7: warning: needless flush: the flush of 0x0..0x48 has nothing to write back.
step 10: warning: stale read: disk's read of rx only sees stores to rx (0x40..0x44) because they share a flushed line. Missing: their own flush.
step 13: warning: early reuse: disk's write of rx was saved from stores to rx (0x40..0x44) only by a flush or an invalidation of other bytes. Missing: a flush before the transfer.
step 13: error: early reuse: disk's write of rx may be overwritten when 0x60..0x64 is written back. Missing: a flush before the transfer.
step 14: error: early reuse: the load of 0x5c..0x64 touches rx (0x5c..0x60) while disk is writing it. Missing: a wait for disk to finish.
step 15: error: early reuse: the store to 0x60..0x64 dirties a line of rx (0x40..0x60) while disk is writing it. Missing: a wait for disk to finish.
step 17: error: stale read: the load of 0x40..0x44 may get rx (0x40..0x44) as it was before disk wrote it. Missing: an invalidation after disk finished.
step 18: error: early reuse: the store to 0x60..0x64 may write old bytes back over rx (0x40..0x60). Missing: an invalidation after disk finished.
step 20: warning: stale read: the load of 0x0..0x8 may miss stores in or beside tx (0x0..0x8) that an invalidation discarded, unless those bytes were all replaced. Missing: a flush before that.
