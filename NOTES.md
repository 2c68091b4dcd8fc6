# Notes

## Rules that must always hold
What these say of a transfer's buffer goes for its part, within the limits that README.md gives for a line with no masks.

1. If I forget a flush, I'm told, even if the line happened to be written back in time. So if I store in a buffer that no device is writing, and neither flush nor invalidate any of it before a device next starts to write it, I'm told that a flush is missing, whatever its neighbors do.
2. If I touch a byte that a running write or update holds, I'm told every time, whatever other parts start or finish.
3. If I hand a buffer or a part over correctly, I get no error, even from what's correctly done with other parts. And flushing or invalidating all of it just before a device's write always avoids `cleaned_by_neighbor`.
4. If no report is a danger (`is_danger`), nobody read old bytes, whenever the cache chose to fetch or evict, and even after a write that stopped short.
5. A report names the operation that was missing.
6. If a flush is called needless, I can delete it.
7. A line costs a few bits. It has byte masks only while a buffer or a running part starts or ends inside it, or from the end of a write whose bytes did, other than at an end of their buffer, until it's next invalidated.
8. A call on a part takes time for that part, and not for the rest of its buffer.
9. If I forget one invalidation and then read the packet word by word, I get one report.
10. Whenever I take the reports, each buffer has a report of every problem that it would have if no repeats were left out.
11. Leaving out repeats doesn't slow a correct driver, and a load or a store takes no longer as its stretch's reports pile up.
12. A program that just imports the package and calls it can be released.
13. If a missing invalidation names a device, that was the last device to write the report's first byte.
14. However many transfers I leave unfinished, a load, a store or the start of a transfer takes hardly any longer.

## Other rules
- Memory that's in no buffer counts as a neighbor, so a lone buffer that ends inside a line gives it masks.
- A flush has to name bytes to count as theirs. So a driver that flushes each line by one address gets the warnings about a neighbor in a shared line.
- `cleaned_by_neighbor` is for a buffer's own stored bytes, in a shared line, that a flush or an invalidation wrote back or dropped without naming them. It ends for just the bytes that a later flush, invalidation or store names, or that a device starts to write or update. A read or an update never gets it, and an invalidation doesn't excuse those from `flushed_by_neighbor`.
- A flush that names bytes which would get either of those warnings isn't needless, even with nothing to write back, since deleting it would bring the warning.
- A flush or an invalidation of 0 bytes does nothing, and isn't reported. Nor is a needless invalidation.
- A flush or an invalidation doesn't touch a buffer, so a whole cache can be flushed while transfers run. Loads, stores, other transfers and removing the buffer do.
- A load, a store or a part of 0 bytes touches nothing, even while a device is writing the buffer. Such a part holds nothing, so removing its buffer gets no report, but the buffer stays until it's finished.
- A removal's report runs from the first byte that's being read, or written, to the last.
- A write only counts toward the device that a missing invalidation names once it finishes, and for just the bytes that it moved. So one of 0 bytes doesn't count, and one that stops short hasn't written its buffer whole.
- While a write holds a byte, touching it gets `touched_while_written`, and nothing about what it held before. If the write stops short of it, a missing invalidation, a discarded store and `flushed_by_neighbor` are reported again. A flush during the write doesn't excuse the last.
- If an invalidation discards a store in a line that has no masks, reading any of the line is an error. Once part of the line has been stored again, it's the warning `maybe_discarded_read`, until a device has written the line or one store covers all of it. A write of just some of it leaves the warning too, once the line loses its masks.
- A problem that one operation was told of is reported again for the next, unless it's a repeat within a stretch of loads and stores, as README.md says.
- A part of 0 bytes, or a write that finishes with 0, gives no line masks.
- If `finish_part`'s size is more than that of the device's oldest transfer at its offset, it's refused, even if a later one there is long enough.
- A buffer that's removed during a transfer keeps its bytes until its transfers finish, and no other can be added over them.
- When a line gets masks, what was true of the line counts for each of its bytes. When it loses them, what was true of any byte counts for all, with two exceptions. What the two warnings about neighbors need is forgotten. And if only some bytes were discarded, reading any gets `maybe_discarded_read`.
