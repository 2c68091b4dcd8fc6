# Notes

## Open questions
- **Is memory that's in no buffer a buffer?** It's treated as one. So a line that a buffer shares with ordinary memory has byte masks too, since that's where a neighboring variable corrupts a transfer.
- **Is a warning enough where a line's few bits can't tell if a discarded store was made again?** If an invalidation discards a store in a line that has no masks, reading any of the line is an error. Once part of the line has been stored again, it's only the warning `maybe_discarded_read`, until a device writes the line or one store covers all of it. An error there would refuse a correct refill, and silence would hide a missing flush. Masks for such lines would settle most cases, but the spec keeps masks for shared lines.
- **Is a flush or an invalidation "touching" a buffer?** No, so that a whole cache can be flushed while transfers run. Loads, stores, other transfers and removing the buffer are.
- **Is it a missing flush if a neighbor's flush wrote the line back?** It's reported, as a warning: the bytes did reach memory, but only because of the layout. A flush has to name the bytes to count as theirs, so a driver that flushes each line by one address gets that warning in a shared line.
- **May a device read part of a buffer while the rest of its line has unflushed stores?** In a line with no masks that's an error, though it may be harmless. A warning would also be all that a short packet with no flush got. To avoid it, make the part a buffer.
- **Does a line need masks before its buffer is added, or after it's removed?** It has none then. So a store beside a buffer from before it was added counts as one inside it. And if a buffer is removed with no invalidation after a device's write, loading any of its lines' other bytes is an error. Exact answers would take masks for lines that aren't shared.
- **Can a device write just part of a buffer?** The checker assumes that it wrote all of it. To receive into a part, make that part a buffer.

## Rules that must always hold
1. If I forget a flush, I'm told, even if the line happened to be written back in time. So if I store in a buffer that no device is writing, and neither flush nor invalidate any of it before a device next starts to write it, I'm told that a flush is missing, whatever its neighbors do.
2. If I touch a buffer while a device is writing it, I'm told, every time.
3. If I hand a buffer over correctly, I get no error. And flushing or invalidating all of it just before a device's write always avoids `cleaned_by_neighbor`.
4. If no report is a danger (`is_danger`), nobody read old bytes, whenever the cache chose to fetch or evict.
5. A report names the operation that was missing.
6. If a flush is called needless, I can delete it.
7. A line costs a few bits, and has byte masks only while buffers share it.

## Other rules
- `cleaned_by_neighbor` is for a buffer's own stored bytes, in a shared line, that a flush or an invalidation wrote back or dropped without naming them. It ends for just the bytes that a later flush, invalidation or store names, or that a device starts to write or update. A read or an update never gets it, and an invalidation doesn't excuse those from `flushed_by_neighbor`.
- A flush that names bytes which would get either of those warnings isn't needless, even with nothing to write back, since deleting it would bring the warning.
- A flush or an invalidation of 0 bytes does nothing, and isn't reported. Nor is a needless invalidation.
- A load, a store or a device's read of 0 bytes touches nothing, even while a device is writing the buffer. The read still holds the buffer.
- An operation gets one report for each problem in each buffer, however many lines that covers. The next operation gets its own.
- If one device has several transfers of a buffer, `finish` ends the oldest.
- A buffer that's removed during a transfer keeps its bytes until its transfers finish, and no other can be added over them.
- A device that reads part of a buffer holds all of it. In a line with no masks, an unflushed store beside that part counts as one inside it.
- When adding a buffer gives a line masks, what was true of the line counts for each of its bytes. When removing one takes them away, what was true of any byte counts for all, with two exceptions. What the two warnings about neighbors need is forgotten. And if only some bytes were discarded, reading any gets `maybe_discarded_read`.
