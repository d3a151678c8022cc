# Notes

## Open questions
None.

## What must always hold
These hold for every call, with or without pieces, and whichever way up the panel is mounted. README.md gives their limits.
1. The bridge is never sent a command that its mode forbids, so the display is never switched on before the bridge has been woken.
2. Nothing is ever written outside the panel.
3. Updating a region changes every pixel in it, and no other.
4. If no byte was corrupted, the driver's checksum for a frame, given the panel's mounting, is the one that the bridge reports.
5. When a drawing succeeds, someone looking at the panel sees exactly the picture, the right way up, however little was sent. Damage that the bridge's checksum or address has shown is never left on the screen and reported as shown.
6. After any error, the panel is left in a known mode.
7. If the panel was given a `longest_write`, no write is ever longer.

## Other rules

### What a drawing sends
- Every drawing checks the bridge and clears its checksum, even if there are no pixels to send. So `status` gives the checksum of the bytes that the last drawing sent, which is 0 if there were none.
- An empty region adds no writes. Like any other, it's refused if it lies past the panel's edge.
- An update's regions go in the order that they were added, each from the top page down, with the pixels that it had when it was added. The panel that commits an update decides which way up it goes, whichever panel opened it.
- `show_changes` sends each run of changed columns as one write, top page first and then left to right. Runs in one page with at most three unchanged columns between them are one write, which includes those columns.
- With pieces, each write is cut from its left into pieces of `longest_write` bytes, and the last may be shorter.
- These rules are in the bridge's own pages and columns. So on an upside-down panel whose height isn't a multiple of 8, the partly visible last page holds the frame's top rows, and a region may take a different number of writes than it would upright.

### Attempts
- `attempts` applies separately to a call, to each piece, to the shutdown after a call fails, and to the last status if that fails too. A `status` that fails gets a shutdown like any other call.
- A write that the bridge accepts without using up its address counts as rejected. Without pieces, that ends the attempt at once.
- Without pieces, a wrong checksum after any write spoils the attempt, even if it comes right later. The attempt still sends all of its writes, and names the latest checksum that was wrong.
- A call that's canceled isn't retried, and nor is its piece. But a deadline that passes in the last attempt of either, as it always does with `attempts: 1`, is reported as `:no_answer` and not `:canceled`.
- A drawing that outlasts an `as_cleanup` gets no shutdown, since it has used up the time for one.

### Trouble with a piece
- A piece that meets trouble is tried again at once. One that arrived intact isn't, even if its answer was lost.
- Each trouble uses one of the piece's attempts. So a write that's damaged and also loses its answer uses two, and a lost answer in the last attempt fails the call even though the piece arrived.
- Starting over uses one of the call's own attempts. A command that was rejected because the bridge fell asleep starts the call over, even in a piece's last attempt.
- After damage, the rest of the page is drawn once all the pieces of that write are in. It's one more write, however many of them were damaged. It has the picture's pixels in all of the page's rows, and is cut and retried like any other.
- If no byte was damaged, the checksum ends as it would without pieces, even if calls were lost. Otherwise it also covers each damaged piece, and the rest of the page if that was drawn.

### The simulated bridge
- Its faults share one count of commands, which includes those that it's told to lose. A lost command or answer is reported as `:link_down`.
- The bytes of a write that's rejected, or lost before it arrives, aren't counted for `corrupt_byte`.
