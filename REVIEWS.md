# Reviews

## 2027-01-07, at 270d42b
**No bug found.**

### What was tried
All of it was from a separate program that added the package with `stet add`.
- Two million random calls on 100,000 panels from 1x1 to 30x35, either way up, with and without pieces, against a chip and a model that were written for this review. The chip started in any mode with junk in its pixels. It damaged bytes and addresses, fell asleep, rejected commands, and lost commands and answers. The screen, the picture, the checksum and each failure's mode were always right, and no forbidden command was sent. Where nothing went wrong, each write's page, column, rows and length were what NOTES.md says.
- Drawing `panel.picture` itself, committing another panel's update, empty regions at the edge, the largest and smallest coordinates, and 2^56 for `attempts` and `longest_write`.
- Cancels and deadlines in the middle of a drawing, README.md's drawing and test examples, and nine misuses of an update or the picture, none of which compiled.
- Panels of 8192x8189, 4000000x1 and 1x4000001, and an update of 100,000 regions. The slowest call took half a second, in pieces of one byte.

### For the owner to decide
Each of these was seen. The panel is 128x64 with three attempts, unless it says otherwise.

The first two are within the stated limit on damage that leaves the checksum unchanged, but ordinary pictures meet them. If a drawing's first four bytes are fully lit columns, the checksum is ffffffff, and the dark columns that follow don't change it.
1. **Without pieces, a write that's answered `:accepted` but never arrives can go unnoticed.** Show a lit block 4 wide and 8 high at (20, 0). Move it to (0, 0) and call `show_changes`, over a link that accepts the second write and drops it. The call succeeds with both blocks showing, and `show_changes` and `switch_on` don't mend it. The bridge's status did show that its address was unused, and with pieces the write is sent again. Should a drawing without pieces notice too?
2. **A byte that's dropped from a write can go unnoticed, even with pieces.** Light that block at (0, 0) and the pixel (20, 3), and show the frame over a link that drops the 11th byte. The call succeeds with the pixel at (19, 3). With a block that's 3 wide, it's noticed and mended. Is it enough that README.md now asks the provider to deliver a write whole?
3. **A plain `frame.checksum()` isn't the bridge's on an upside-down panel.** With just (0, 0) lit it gives 17245e41, and the bridge reports 020d2c0e, as `frame.checksum(panel.mounting)` does. This is NOTES.md's open question.
4. **The simulated bridge accepts rows below its edge in a partly visible last page.** Give it 128x60 and an upside-down `Panel` 128x64, and show a frame with (0, 0) lit. The call succeeds, the screen is dark and `rejected` is empty, so a user's test could miss the wrong height. At 128x56 the call fails. Should `rejected` count those rows as outside the panel?

These limits are already stated, and behave as README.md and NOTES.md say.
- A dropout of nine calls in the middle of a drawing leaves it half-drawn and showing, with the mode unknown. With `attempts: 1`, two lost commands leave the display on.
- A `status` that loses three calls puts a good picture to sleep.
- A `display_off` that arrives late blanks a picture that was reported as shown.
- After a cancel on a link that takes 990 ms for a call, one lost call leaves the mode unknown. A drawing that outlasts an `as_cleanup` leaves the display on.
- Five bytes flipped by 41 06 71 db 01 are reported as shown.
- With `attempts: 1`, a cancel is reported as `:no_answer` if the provider answers it with `:link_down`.

### What's called proved
Two slips were made in a scratch copy, and all 144 claims were still proved. The committed code has neither.
- **A command that times out is called canceled,** so the call gives up with attempts left. The tests catch this.
- **Without pieces, a write goes ahead though its column was damaged to one further left.** The tests miss this too, since the one that damages just the column moves it to the right.

## 2027-01-07, second review, at 650af7b
**No bug found.** This review looked where the first one didn't: at whether calls succeed when they should, at other kinds of noise, and at the simulated bridge as a user meets it.

### What was tried
- Every placing of up to three faults among a call's commands and status reads, including the shutdown's, which is 21 million runs against a chip that was written for this review. The faults were lost calls and answers, rejections, sleeps, a damaged byte, and a column damaged to the left. Each of the seven calls ran on a 5x10 panel, either way up, with 1 to 4 attempts, whole and in pieces of 2. A call with fewer faults than attempts always succeeded, and no intact piece was taken twice while the bridge stayed on. The screen and each failure's mode were right, and the next `switch_on` always brought the picture. With one attempt and one fault, the problem that was named fitted the fault.
- In the same way, one fault of another kind at each call: a byte added to a write, a repeated command, an obeyed command that's answered `:rejected`, and a status with a damaged checksum, address or mode. Cases 1 and 2 below came from these.
- A deadline on the real clock, over a dead link, with up to 2^56 attempts. The call ended at most about 5 seconds after the deadline, whether or not the provider waits.
- From a user's tests: the simulated bridge's faults together, 800x480 in pieces of one byte, four panels at once, generated answers from the bridge, and a provider that panics.
- `frame.checksum` against zlib's CRC-32, for 164 sizes and both mountings, in a released program that adds the package. The demo and the package's own `stet release` work too.

### For the owner to decide
Each of these was seen. The panel is 128x64 with three attempts, unless it says otherwise.
1. **With pieces, a byte that noise adds to a write leaves a wrong column showing, and the call succeeds.** Use pieces of 32, and show a dark frame. Light the region at (20, 0) that's 4 wide and 8 high, and call `show_changes` over a link that puts a 00 after the write's first byte. The bridge takes 5 bytes, the checksum shows it, and the 4 are sent again. Column 24 stays lit, and `show_changes` and `switch_on` don't mend it, though `show` does. Without pieces it's mended at once. This isn't counted as a bug, since the ticket asks for just the piece to be sent again, and README.md asks the provider to deliver a write whole. But README.md only warns of missing bytes, and the limit on the checksum doesn't excuse this from NOTES.md's rules 5 and 7. Should the provider be told that a write's length mustn't change, or should it be a stated limit?
2. **Noise in the bridge's answers is believed.** README.md only asks the provider to get the status's address right. Should it ask for whole answers to be checked?
   - If the first status of `sleep` wrongly says `:asleep`, the call succeeds with the display on.
   - With pieces of 32, flip one bit of the checksum in the status that follows the first write of a `show`. That uses two of the piece's attempts. The intact piece is sent three times, and the checksum doesn't end as the frame's. With `attempts: 2` the call fails with a wrong checksum, which it doesn't without pieces. A write that's obeyed but answered `:rejected` also uses two attempts.
3. **Two `corrupt_byte` calls for the same byte count as one, without warning.** Call `Bridge.corrupt_byte()` twice, and a `show` with `attempts: 2` succeeds. With `flips: 1` and then `flips: 2`, only the second is applied. A user who meant to spoil two attempts tests less than they think. Should the flips combine, or README.md say that the later call wins?
4. **A provider that panics skips the shutdown.** Show a frame that's all lit inside `tasks.isolated`, with a panic in the 8th command. The program carries on, and two pages stay showing until the next drawing. Should this be a stated limit?
