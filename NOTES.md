# Notes

## Open questions about the spec
- **Is a window for starting a prompt, or for finishing it?** For finishing. Half of an instruction is no use, so a prompt is never cut off: it's said whole, said in its short form, or not said.
- **May the voice look ahead?** Yes. The whole pace log is known, so a reminder isn't begun if it would run into a quiet stretch or a more important cue. A live device could only estimate that.
- **Does a reminder that outranks a cue displace it?** Yes, but only if its writer gave it the higher priority. At equal priority the cue wins.
- **What if the log ends before the workout?** The workout stops there, and the script says so. It isn't an error.

## Rules that must always hold
1. We never hear two prompts at once, and the guide always gets her gap between them.
2. Nothing is said while we're in a quiet stretch, however slowly we cross it.
3. A prompt is said within its window or not at all, and one that isn't said is listed with the reason.
4. A reminder never delays, shortens or drops a cue of higher priority.
5. Once a block has ended, we hear none of the reminders that were started inside it.
6. A prompt isn't dropped, shortened or late if there was room for it.
