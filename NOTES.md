# Notes

## Open questions
None.

## What must always hold
These hold for every call, with or without pieces, and whichever way up the panel is mounted.
1. The bridge is never sent a command that its mode forbids.
2. The display is never switched on before the bridge has been woken.
3. Nothing is ever written outside the panel.
4. Updating a region changes every pixel in it, and no other.
5. If no byte was corrupted, the driver's checksum for a frame, given the panel's mounting, is the one that the bridge reports. A picture that arrived damaged is never reported as shown.
6. After any error, the panel is left in a known mode.
7. When a drawing succeeds, someone looking at the panel sees exactly the picture, the right way up, however little was sent, as far as the checksum can show damage. It never leaves damage on the screen that the bridge's checksum or address had shown.
8. If the panel was given a `longest_write`, no write is ever longer.
9. Unless a panel was made as upside down, nothing that it sends is turned.

## Other rules
- Every drawing clears the checksum first, so `status` gives that of the last drawing. After a region or `show_changes` it's that of the bytes sent, and if there was nothing to send it's 0.
- An empty region adds no writes. Like any other, it's refused if it lies past the panel's edge.
- `attempts` applies separately to a call, to each piece, to the shutdown after a call fails, and to the last status if that fails too.
- A write that the bridge accepts without using up its address counts as rejected. Without pieces, that ends the attempt at once, and the next one draws the whole picture.
- Without pieces, a wrong checksum after any write spoils the attempt, even if it comes right later. The attempt still sends all of its writes, and names the latest checksum that was wrong.
- A call that's canceled isn't retried, and nor is its piece. A `status` that fails is an error like any other, so it too tries to put the panel to sleep.

### Showing changes
- A column of a page is changed if any of its pixels differs from the previous picture. Each run of changed columns is one write, top page first and then left to right. Runs in one page with at most three unchanged columns between them are one write, which includes those columns.
- If nothing differs, no pixels are sent, but the bridge is still checked.
- It sends the whole picture wherever a region would: on the first drawing, and after a sleep or a failed drawing.

### Pieces
- Each write is cut from its left into pieces of `longest_write` bytes, and the last may be shorter.
- A piece that meets trouble is tried again at once. One that arrived intact isn't tried again, even if its answer was lost.
- A wrong checksum may mean added bytes, which land to the piece's right. So once all the pieces of that write are in, the rest of its page is drawn from the picture: all its rows, from the write's end to the bridge's right edge. That's one more write, however many of the pieces were damaged, and it's cut and retried like any other. A write that reaches the edge, as a whole picture's do, has none.
- Each trouble uses one of the piece's attempts. So a write that's damaged and also loses its answer uses two attempts, and a lost answer in the last attempt fails the call even though the piece arrived.
- If a piece uses all of its attempts, the call gives up without starting over, and names the last problem.
- Finding the bridge no longer on, or trouble before the first piece, uses one of the call's own attempts, and the whole picture is redrawn in pieces. That includes a command that was rejected because the bridge fell asleep, even in a piece's last attempt.
- If no byte was damaged, the checksum ends as it would without pieces, even if calls were lost. After a damaged byte it also covers the damaged piece, and the rest of the page if that was drawn.

### Upside-down panels
- The frame's pixel (x, y) goes to the bridge's pixel (width - 1 - x, height - 1 - y). Frames, the panel's picture and the region in a refusal stay the way up that the program gave them.
- The rules for writes, changes and pieces are in the bridge's own pages and columns. So if the height isn't a multiple of 8, the bridge's partly visible last page holds the frame's top rows, and a region may take a different number of writes than it would upright.
- An update's regions go in the order that they were added, each from the bridge's top page down, with the pixels that it had when it was added.
- An update is turned by the panel that commits it, whichever panel opened it.

### The simulated bridge
- It doesn't know how it's mounted. Its screen and its writes are in the bridge's own coordinates.
- Its faults share one count of commands, which includes those that it's told to lose. A lost command or answer is reported as `:link_down`.
- The bytes of a write that's rejected, or lost before it arrives, aren't counted for `corrupt_byte`.

### Stated limits
- **There's no pause between attempts.** If the provider answers `:link_down` at once, a dropout of 1 ms uses up every attempt and can leave a half-drawn picture showing, with the mode unknown. README.md asks the provider to wait.
- **A deadline isn't always reported as `:canceled`.** One that passes in the last attempt of a call or a piece, as it always does with `attempts: 1`, gives `:no_answer`. The panel is put to sleep either way.
- **The bridge can fall asleep just as a command is on its way.** The driver reads the status before every command and takes that as the current mode. So a bridge that falls asleep between the read and the command rejects that one command, and the driver recovers.
- **A dead link, or a bridge that won't obey, can't be put to sleep.** The failure gives the mode that the bridge last reported, or says that it's unknown, and the next call starts by asking again.
- **Damage that leaves the checksum unchanged goes unnoticed,** since the chip has no way to read pixels back. Flipping five bytes in a row of one write by 41 06 71 db 01 gives the same CRC-32, and the drawing is reported as shown. Missing or added bytes can leave it unchanged too, as dark columns do while it's ffffffff.
- **The bridge's answers are believed.** If noise makes a status say that it's asleep, `sleep` succeeds with the display on. README.md asks the provider to check each answer, and to report a damaged one as no answer.
- **The shutdown after a cancel has 5 seconds,** which is enough for its five calls on any link. If a very slow link also loses one, the display still goes off, given two attempts, but the mode is reported as unknown. The task's other cleanups share those seconds, so a drawing that outlasts an `as_cleanup` gets no shutdown at all. Only the program can allow longer, as README.md shows.
- **The chip's commands are invented here,** as are the pages of eight rows and the CRC-32, since SPEC.md gives none. The driver stops at whole commands, and the program that uses it puts them on its serial link.
