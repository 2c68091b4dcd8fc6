# Notes

## Open questions
None.

## Rules that must always hold
1. If I forget a flush, I'm told, even if the line happened to be written back in time. So if I store in a buffer that no device is writing, and neither flush nor invalidate any of it before a device next starts to write it, I'm told that a flush is missing, whatever its neighbors do.
2. If I touch a buffer while a device is writing it, I'm told, every time.
3. If I hand a buffer over correctly, I get no error. And flushing or invalidating all of it just before a device's write always avoids `cleaned_by_neighbor`.
4. If no report is a danger (`is_danger`), nobody read old bytes, whenever the cache chose to fetch or evict.
5. A report names the operation that was missing.
6. If a flush is called needless, I can delete it.
7. A line costs a few bits, and has byte masks only while buffers share it.

## Other rules
- Memory that's in no buffer counts as a neighbor, so a lone buffer that ends inside a line gives it masks.
- A flush has to name bytes to count as theirs. So a driver that flushes each line by one address gets the warnings about a neighbor in a shared line.
- `cleaned_by_neighbor` is for a buffer's own stored bytes, in a shared line, that a flush or an invalidation wrote back or dropped without naming them. It ends for just the bytes that a later flush, invalidation or store names, or that a device starts to write or update. A read or an update never gets it, and an invalidation doesn't excuse those from `flushed_by_neighbor`.
- A flush that names bytes which would get either of those warnings isn't needless, even with nothing to write back, since deleting it would bring the warning.
- A flush or an invalidation of 0 bytes does nothing, and isn't reported. Nor is a needless invalidation.
- A flush or an invalidation doesn't touch a buffer, so a whole cache can be flushed while transfers run. Loads, stores, other transfers and removing the buffer do.
- A load, a store or a device's read of 0 bytes touches nothing, even while a device is writing the buffer. The read still holds the buffer.
- A device's write covers its whole buffer. To receive into a part, make that part a buffer.
- If an invalidation discards a store in a line that has no masks, reading any of the line is an error. Once part of the line has been stored again, it's the warning `maybe_discarded_read`, until a device writes the line or one store covers all of it.
- An operation gets one report for each problem in each buffer, however many lines that covers. The next operation gets its own.
- If one device has several transfers of a buffer, `finish` ends the oldest.
- A buffer that's removed during a transfer keeps its bytes until its transfers finish, and no other can be added over them.
- A device that reads part of a buffer holds all of it.
- When adding a buffer gives a line masks, what was true of the line counts for each of its bytes. When removing one takes them away, what was true of any byte counts for all, with two exceptions. What the two warnings about neighbors need is forgotten. And if only some bytes were discarded, reading any gets `maybe_discarded_read`.
