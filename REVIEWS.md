# Reviews

## 2027-01-08, of a78d63e
Two bugs: a program that imports the package can't be released, and a driver that forgets its waits takes minutes to check. No missed danger or panic was found. This review looked where the one below didn't, and that one's bug and points are still open.

### Bug: README.md's first example can't be released
Input, with stet 20270105-b000e3838:
1. `stet new app tool`. In app, empty src/ and test/, and save README.md's first example as src/main.stet.
2. `stet add PATH/TO/THIS/FOLDER drivers/bufcheck`, as README.md says.
3. `stet release`.

The right answer is a release in out/main. SPEC.md asks for "a package that other programs import", and this program has no claim or `must` line of its own. The same steps do give a release with the package as it was at e607b5e, before the ticket on parts.

It exits with 1 and builds nothing, because the search for three of the package's proofs reaches its limit:
```text
release: FAILED: 3 claims aren't proved (deps/drivers.bufcheck/buffers.stet:167, deps/drivers.bufcheck/proofs/bufcheck.stet:249, deps/drivers.bufcheck/proofs/shadow.stet:7).
```
The same three fail with `--fresh`, with the package's proofs/found/ copied into app's, under app's `stet prove` and `stet prove --thorough`, and for a second program. But app's `stet run`, `stet build` and `stet prove deps` pass, and so does `stet release` in the package's own folder.

### Bug: a driver that forgets its waits takes minutes to check
Input: `Checker.new(0, 65536)`, and ring is all of it. 100,000 packets are sent, whose sizes are random multiples of 4 from 60 to 1,500. Each goes just after the last, or at 0 if it wouldn't fit. It's stored word by word and flushed, nic starts to read it as a part, and the reports are taken. The driver never waits for nic, so `finish` is never called.

The right answer is a report for each packet once the ring has wrapped, within seconds. Early reuse is one of the mistakes that the package is for. README.md gives about 120 ns for a load that repeats a mistake, which would be under 3 s for these 20 million stores. Its Cost says that a call on a part takes time for the transfers that overlap it, but not that a store does.

The program gives 99,921 reports, and under `stet build` it takes this long:

| Packets | Time |
|-|-|
| 10,000 | 1.7 s |
| 20,000 | 6.7 s |
| 100,000 | 163 s |
| 100,000, with one store for each, which gets as many reports | 2.5 s |
| 100,000, all of 780 bytes | 2.3 s |
| 100,000, with a `finish` after each | 0.09 s |

A whole buffer takes quadratic time too. In each cycle, disk writes a buffer of 2,048 bytes and finishes, and nic starts to read it and is never waited for. 25,000 cycles take 0.8 s, and 100,000 take 12 s, against 0.01 s with the waits.

### For the owner to decide
Each case starts from `Checker.new(0, 8192)`.
1. **In a pool, one device's missing invalidation hides another's.** pool is 4,096 bytes at 0. nic writes its first half and disk its second, both finish, and neither half is invalidated. load(0, 4) gets `uninvalidated_load` with no device, and load(2048, 4) gets nothing, as a repeat. That follows the tickets, but README.md says that "a pool can be one buffer", and two buffers would get a report each, naming its device.
2. **One missed `finish` gives an error in every later cycle.** tx is stored, flushed and read by nic five times, and only the first has no `finish`. All four later stores get `changed_while_read`, though the last three follow a wait, since each `finish` ends the read before. README.md doesn't tell a simulator that one interrupt may need several calls of `finish`.
3. **A harmless store gets an error that Limits doesn't list.** nic writes a buffer at 0..32 and finishes. It's removed and added again, and then gets store(0, 32), a flush and nic's read. The store gets `uninvalidated_store` for 32..64, which no device wrote. If the buffer is kept, there's no report. Limits only gives this for a load beside the buffer.
4. **A wrong offset gets misleading words.** While disk is writing a part at offset 512, `finish_part` at 1536 is rightly refused with `no_transfer`. But that prints "that device has no transfer of that buffer to finish", though it has one.

### What else was tried, and was right
- 60,000 random runs of 24 calls in two lines, against a separate judge with a record for each 16 bytes. Each unit that it found at risk was in a report of that problem, or of `maybe_discarded_read` for a lost store. A sample of the extra errors and wrong devices was shrunk. They came down to what a line with no masks can't tell, as in point 3, and to the last review's bug.
- The package's tests as JavaScript and as Wasm. A caller's reports were the same there as natively, across 2^32, at 2^53 and just below 2^56.
- A copy of a checker that was made during a transfer, refusals printed from another project, and a packet that's changed in place and copied with no invalidation, which gets one report of each problem.
- A million queued reads that finish in order, a million parts that start in rising or falling order, 500,000 buffers that each have a part, and a million reports that are never taken. Each took under 2 s. Watching 64 GiB that's hardly touched took 13 MB.

## 2027-01-07, of ae133c9
One small bug, in the device that a report names. No missed danger, lost report or panic was found. Each case below starts from `Checker.new(0, 8192)` unless it needs more memory, and the processor's calls take an address and a size.

### Bug: a missing invalidation blames the wrong device once memory is reused
Input:
1. packet is 2,048 bytes at 0. nic writes it and finishes, and packet is removed with no invalidation. That's the driver's mistake.
2. block is added over the same bytes. disk writes its first 512 bytes as a part, and finishes. Then invalidate(0, 512), which is all that disk's write needs.
3. load(1024, 4).

The right answer is `uninvalidated_load` for block, 1024..1028, naming nic or no device. README.md says that a report has "the `device` that has or last wrote" its bytes, and only nic ever wrote these. The invalidation that's missing is the one after nic finished.

The program names disk, and so sends the author to the one handover that was correct:
```text
step 7: error: stale read: the load of 0x400..0x404 may get block (0x400..0x404) as it was before disk wrote it. Missing: an invalidation after disk finished.
```
A store there gets `uninvalidated_store`, naming disk too. The load gets the same report if disk's write is of all of block, and stops short at 512.

### For the owner to decide
These were all seen. Most are deliberate, but each could hurt a user.
1. **A missing wait still floods the reports.** nic starts to write rx, and 1,500 bytes are loaded word by word: 375 reports of `touched_while_written`. The ticket on repeats makes no such exception. This is the open question in NOTES.md.
2. **A correct driver can fail README.md's test on `is_danger`, and go on failing it.** Both of these get `maybe_discarded_read`, and get it again in the next cycle, which discards nothing.
   - tx is 2,048 bytes at 0. It's stored, invalidated, stored again in full word by word, flushed and read by nic.
   - In a pool at 0: store(0, 1500), invalidate(0, 1500), nic writes that part and finishes, invalidate(0, 1500), load(0, 1500). That's the second row of the handover table.
3. **A forgotten flush can pass that test.** Buffers at 0 and 32 have 32 bytes each. store(0, 64), flush(32, 32), and nic reads the first. It only gets `flushed_by_neighbor`, which is no danger. With two parts of one buffer in place of the buffers, it gets no report at all (the third limit), though SPEC.md says that a missing flush is reported even if the line was written back in time.
4. **A ring whose slots share a line is given opposite advice.** store(0, 16), store(16, 16), flush(0, 16), flush(16, 16), and nic starts to read both parts. The second flush gets `needless_flush`. Delete it from the driver, and while those reads run, the same code for the slots at 32 and 48 gets `flushed_by_neighbor`, "Missing: their own flush". README.md's limits don't mention that a part's only flush can be called needless.
5. **Harmless cases get errors.** Beyond the four that README.md counts, a whole buffer gets one too: store(0, 8), invalidate(0, 2048), load(32, 8) gets `discarded_read` for bytes that were never stored. Only NOTES.md says so.
6. **One missing wait can hide another.** nic writes a buffer at 0..32, and disk one at 32..64. store(0, 4) gets `touched_while_written` for the first, but no `store_beside_write` for the second, so disk isn't named.
7. **Many running reads of the same bytes take quadratic time,** as README.md's Cost allows. nic and disk each start 100,000 reads of one buffer of 128 bytes, in turn, and disk finishes all of its own first: 30 s, against 0.7 s for 20,000 each. Starting and finishing 20,000 different parts that all overlap takes 4.5 s.
8. **Adding buffers takes quadratic time in a development build.** Under `stet run`, 25,000 take 0.4 s and 100,000 take 6.4 s. Under `stet build` they take about 0.2 s. Only a comment in test/large.stet says so.

### What else was tried, and was right
- 20,000 random runs of 400 calls, with every line size, memory that ends at 2^56 or crosses 2^32, buffers of one name, an empty device name, and negative or huge numbers. None panicked. The reports that were left out were just those that the ticket's rule gives, apart from point 1. Deleting every needless flush of a run changed no other report but its step.
- 5.5 million correct handovers of freshly cut parts and short-lived buffers that share lines, finishing out of order and short. They got no report, and left no masks behind.
- A removed buffer's handle, after 200,000 others had come and gone in its place. It's refused.
- Short stretches after one with a million reports, and 100,000 buffers or parts at strides from 8 bytes to 64 KiB, with a device for each part. None was slow.
- README.md's examples, from another project, by `stet add`.
