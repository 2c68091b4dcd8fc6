# Notes

## Rules that must always hold
What these say of a transfer's buffer goes for its part, within the limits that README.md gives for a line with no masks.

1. If I forget a flush, I'm told, even if the line happened to be written back in time. So if I store in a buffer that no device is writing, and neither flush nor invalidate any of it before a device next starts to write it, I'm told that a flush is missing, whatever its neighbors do.
2. If I touch a byte that a running write or update holds, I'm told every time, whatever other parts start or finish.
3. If I hand a buffer or a part over correctly, I get no error, even from what's correctly done with other parts. And flushing or invalidating all of it just before a device's write always avoids `cleaned_by_neighbor`.
4. If no report is a danger (`is_danger`), nobody read old bytes, whenever the cache chose to fetch or evict, and even after a write that stopped short.
5. A report names the operation that was missing. If that's an invalidation and it names a device, that was the last device to write the report's first byte.
6. If a flush is called needless, I can delete it.
7. If I forget one invalidation and then read the packet word by word, I get one report. But whenever I take the reports, each buffer has a report of every problem that it would have if no repeats were left out.
8. A line costs a few bits. It has byte masks only while a buffer or a running part starts or ends inside it, or from the end of a write whose bytes did, other than at an end of their buffer, until it's next invalidated.
9. A call on a part takes time for that part, and not for the rest of its buffer. A load, a store or the start of a transfer takes hardly any longer as reports or unfinished transfers pile up, and leaving out repeats doesn't slow a correct driver.
10. A program that just imports the package and calls it can be released.

## Other rules
- Memory that's in no buffer counts as a neighbor, so a lone buffer that ends inside a line gives it masks.
- A flush has to name bytes to count as theirs. So a driver that flushes each line by one address gets the warnings about a neighbor in a shared line.
- `cleaned_by_neighbor` ends for just the bytes that a later flush, invalidation or store names, or that a device starts to write or update. An invalidation doesn't excuse a read or an update from `flushed_by_neighbor`.
- A flush or an invalidation doesn't touch a buffer, so a whole cache can be flushed while transfers run. A needless invalidation isn't reported.
- A load, a store, a flush, an invalidation or a part of 0 bytes touches nothing, gives no line masks and gets no report, even while a device is writing the buffer. Removing a buffer gets no report for such a part. A write that finishes with 0 bytes leaves no masks.
- A buffer that's removed during a transfer, even one of 0 bytes, keeps its bytes until its transfers finish, and no other can be added over them. The removal's report runs from the first byte that's being read, or written, to the last.
- A missing wait names the device of the oldest transfer of that kind that holds the report's first byte.
- A missing invalidation names no device if several have written the buffer since it was last written whole, counting that write. A write only counts once it finishes, and for just the bytes that it moved, if any. So one that stops short hasn't written its buffer whole.
- A store gets `store_beside_write` for a buffer's bytes that a write or an update holds in one of the store's lines, unless in that line it touches such a byte of that same buffer. So a store that touches one write is told of another buffer's, but not of another part of the same buffer.
- For repeats, two buffers with one name are different, each gap between buffers counts as a buffer, and two reports that name no device have the same device. A load or a store whose report is left out still takes a step, has its usual effect, and gets its other reports.
- While a write holds a byte, touching it gets `touched_while_written`, and nothing about what it held before. If the write stops short of it, `flushed_by_neighbor` is reported again, even if it was flushed during the write.
- When a line gets masks, what was true of the line counts for each of its bytes. When it loses them, what was true of any byte counts for all, with two exceptions. What the two warnings about neighbors need is forgotten. And if only some bytes were still discarded, as after a device wrote the others, reading any gets `maybe_discarded_read`.
