# Notes

## Open questions
- **Should the driver pause between attempts?** It doesn't, so if the provider answers `:link_down` at once, a dropout of 1 ms uses up every attempt and can leave a half-drawn picture showing, with the mode unknown. To pause, the package would need every program to grant it `tasks`. For now README.md asks the provider to wait.
- **Should a deadline always be reported as `:canceled`?** One that passes in a call's last attempt, as it always does with `attempts: 1`, gives `:no_answer`, which blames a sound bridge. The panel is put to sleep either way. Telling the two apart would take that same grant, or one more call on a link that may be dead.
- **Is a second enough for a whole page?** A write is never split, so at 9600 baud a frame that's 800 pixels wide is drawn, and one that's 1024 wide always fails with `:no_answer`. The alternative is an option for the longest write.
- **What if the bridge falls asleep just as a command is on its way?** No driver can see that coming. This one reads the status before every command and takes that as the current mode. So a bridge that falls asleep between the read and the command rejects that one command, and the driver recovers.
- **What's the known mode if the link is dead, or the bridge won't obey?** The driver can't put it to sleep then. Its failure gives the mode that the bridge last reported, or says that it's unknown, and the next call starts by asking again.
- **What if damage leaves the checksum unchanged?** Rule 5 can only hold as far as the checksum shows damage, since the chip has no way to read pixels back. Flipping five bytes in a row by 41 06 71 db 01 gives the same CRC-32, and the drawing is reported as shown.
- **What if the shutdown after a cancel runs out of time?** Stet gives a package 5 seconds, which is enough for the shutdown's five calls on any link. If a very slow link also loses one, the display still goes off, given two attempts, but the mode is reported as unknown. The task's other cleanups share those seconds, so a drawing that outlasts an `as_cleanup` gets no shutdown at all. Only the program can allow longer, as README.md shows.
- **What are the chip's commands and bytes?** SPEC.md gives none, so the commands, the pages of eight rows and the CRC-32 are invented here. The driver stops at whole commands, and the program that uses it puts them on its serial link.

## What must always hold
1. The bridge is never sent a command that its mode forbids.
2. The display is never switched on before the bridge has been woken.
3. Nothing is ever written outside the panel.
4. Updating a region changes every pixel in it, and no other.
5. If no byte was corrupted, the driver's checksum for a frame is the one that the bridge reports. A picture that arrived damaged is never reported as shown.
6. After any error, the panel is left in a known mode.

## Other rules
- Every drawing clears the checksum first, so `status` gives that of the last drawing. After a region it's the region's, and after a `switch_on` that had nothing to restore it's 0.
- An empty region adds no writes. Like any other, it's refused if it lies past the panel's edge.
- `attempts` applies separately to a call, to the shutdown after it fails, and to the last status if that fails too.
- A call that's canceled isn't retried. A `status` that fails is an error like any other, so it too tries to put the panel to sleep.
