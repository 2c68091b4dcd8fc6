# Reviews

## 2027-01-07, of ae133c9
One small bug, in the device that a report names. No missed danger, lost report or panic was found. Each case below starts from `Checker.new(0, 8192)` unless it needs more memory, and the processor's calls take an address and a size.

### Bug: a missing invalidation blames the wrong device once memory is reused
Input:
1. packet is 2,048 bytes at 0. nic writes it and finishes, and packet is removed with no invalidation. That's the driver's mistake.
2. block is added over the same bytes. disk writes its first 512 bytes as a part, and finishes. Then invalidate(0, 512), which is all that disk's write needs.
3. load(1024, 4).

The right answer is `uninvalidated_load` for block, 1024..1028, naming nic or no device. README.md says that a report has "the `device` that has or last wrote" its bytes, and only nic ever wrote these. The invalidation that's missing is the one after nic finished.

The program names disk, and so sends the author to the one handover that was correct:
```text
step 7: error: stale read: the load of 0x400..0x404 may get block (0x400..0x404) as it was before disk wrote it. Missing: an invalidation after disk finished.
```
A store there gets `uninvalidated_store`, naming disk too. The load gets the same report if disk's write is of all of block, and stops short at 512.

### For the owner to decide
These were all seen. Most are deliberate, but each could hurt a user.
1. **A missing wait still floods the reports.** nic starts to write rx, and 1,500 bytes are loaded word by word: 375 reports of `touched_while_written`. The ticket on repeats makes no such exception. This is the open question in NOTES.md.
2. **A correct driver can fail README.md's test on `is_danger`, and go on failing it.** Both of these get `maybe_discarded_read`, and get it again in the next cycle, which discards nothing.
   - tx is 2,048 bytes at 0. It's stored, invalidated, stored again in full word by word, flushed and read by nic.
   - In a pool at 0: store(0, 1500), invalidate(0, 1500), nic writes that part and finishes, invalidate(0, 1500), load(0, 1500). That's the second row of the handover table.
3. **A forgotten flush can pass that test.** Buffers at 0 and 32 have 32 bytes each. store(0, 64), flush(32, 32), and nic reads the first. It only gets `flushed_by_neighbor`, which is no danger. With two parts of one buffer in place of the buffers, it gets no report at all (the third limit), though SPEC.md says that a missing flush is reported even if the line was written back in time.
4. **A ring whose slots share a line is given opposite advice.** store(0, 16), store(16, 16), flush(0, 16), flush(16, 16), and nic starts to read both parts. The second flush gets `needless_flush`. Delete it from the driver, and while those reads run, the same code for the slots at 32 and 48 gets `flushed_by_neighbor`, "Missing: their own flush". README.md's limits don't mention that a part's only flush can be called needless.
5. **Harmless cases get errors.** Beyond the four that README.md counts, a whole buffer gets one too: store(0, 8), invalidate(0, 2048), load(32, 8) gets `discarded_read` for bytes that were never stored. Only NOTES.md says so.
6. **One missing wait can hide another.** nic writes a buffer at 0..32, and disk one at 32..64. store(0, 4) gets `touched_while_written` for the first, but no `store_beside_write` for the second, so disk isn't named.
7. **Many running reads of the same bytes take quadratic time,** as README.md's Cost allows. nic and disk each start 100,000 reads of one buffer of 128 bytes, in turn, and disk finishes all of its own first: 30 s, against 0.7 s for 20,000 each. Starting and finishing 20,000 different parts that all overlap takes 4.5 s.
8. **Adding buffers takes quadratic time in a development build.** Under `stet run`, 25,000 take 0.4 s and 100,000 take 6.4 s. Under `stet build` they take about 0.2 s. Only a comment in test/large.stet says so.

### What else was tried, and was right
- 20,000 random runs of 400 calls, with every line size, memory that ends at 2^56 or crosses 2^32, buffers of one name, an empty device name, and negative or huge numbers. None panicked. The reports that were left out were just those that the ticket's rule gives, apart from point 1. Deleting every needless flush of a run changed no other report but its step.
- 5.5 million correct handovers of freshly cut parts and short-lived buffers that share lines, finishing out of order and short. They got no report, and left no masks behind.
- A removed buffer's handle, after 200,000 others had come and gone in its place. It's refused.
- Short stretches after one with a million reports, and 100,000 buffers or parts at strides from 8 bytes to 64 KiB, with a device for each part. None was slow.
- README.md's examples, from another project, by `stet add`.
