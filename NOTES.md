# Notes

## Rules that must always hold
1. A job is offered only when every file that it names has arrived.
2. A job goes only to a printer that has its paper loaded.
3. Once the spool has accepted my job, it keeps the job and its files until the printer confirms it or I remove it, even through a crash, and even if one of its files is empty.
4. Pagination never drops or repeats a line of my text.
5. While one printer has my job, no other is given it. A printer has it while it's collecting it, and for at least five minutes after `END`, but for at most ten without a `BUSY`. README.md has the limits, for a spool that's down and for a name that's given twice.
6. Nobody but me or `root` can remove my job, and my removal never takes the job of someone with a different name. README.md has the limits, for names with spaces and for jobs from an older build.
7. Apart from an empty file's lone 0, only the client's close ends a file of unknown size, and it keeps every byte.
8. In a listing or root's removal, a list that's taken as one owner's name never picks anyone else's job.
9. A printer that has said what it speaks is never sent a part in another language.
10. A recognized file reaches the printer byte for byte, once for each copy.
11. A job that a printer rejects is kept, and never goes to that printer again.
12. If the spool sees a collection fail, it frees my job, keeps it, and next sends it whole.
13. A printer that has lost my job while collecting it is never then sent its `END`.
14. A damaged job doesn't keep an undamaged one from being offered, and a passing disk failure doesn't leave my job damaged.
15. If there may be no room for my job of unknown size, it's refused while my client is still listening. README.md has the limits.

## Other rules
**Receiving**
- A job's files have to come on one connection, which may carry several jobs. A second control file is refused while the first still lacks a file. An unfinished job is dropped when its connection ends.
- An abort drops only the unfinished job, and not those that were already acknowledged on that connection.
- A data file belongs to the first job that's completed with it. Until then, sending its name again replaces it.
- A job that's sent twice is printed twice, even with the same number.
- A client that dies partway through a file of unknown size, but closes cleanly, has its partial file printed.
- A client that's silent for a minute is disconnected, even partway through a file of unknown size.
- A refusal is the byte 1, and ends the connection. The log says why, unless the queue was unknown.
- A control file needs `H`, `P` and something to print. An unknown lower-case line or a `W` or `I` that isn't a number is refused, and other unknown lines are ignored. No mail is sent for `M`.
- An `N` line names the file of the instruction before it, or of the one after it if the first `N` comes before them all. If two `N` lines have no instruction between them, the names go to the files in order.
- Hosts, titles and the other names in a control file are read, shown and cut as users' names are. They may have spaces.
- A request to print waiting jobs does nothing, since printers call in.

**Limits**
- A control file may have 64 KiB, and 100 instructions, not counting one that repeats the one before.
- Copies have no limit but the control file's size, so one job can be 21,000 copies of 64 MiB. It holds up its printer until someone removes it.
- Control files don't count toward a sender's quota, though they're kept in memory. About 7,200 of the largest, from at least eight addresses, fill a spool that has 1 GB. It then refuses all jobs, and can't send large ones.
- Four jobs of over 1 MiB or of unknown size may arrive at once, and two from one address. Another waits up to a minute, and is then refused. Each has ten minutes to arrive. A job that announces size 0 counts as one of these until that file turns out to be empty.

**Printing**
- A job keeps the paper that its queue had when it arrived.
- An empty `f`, `p` or `r` file prints no sheet, and one in another format is a part of size 0, which needs that format's language.
- In `@PJL ENTER LANGUAGE=NAME`, the name is one word with no `=`. A line with no name, or with more after it, is passed over. A tab isn't a space there. The command needn't begin its line, so one at the end of a PJL comment counts too.
- `raw` is a language like any other, so a printer that speaks only `raw` isn't given a PDF. `SPEAKS` takes the names in lower case.
- A rejection goes by the printer's name in `PRINTERS`. Listings order those names by their bytes, so capitals come first.
- If the disk fails as a job is freed, the log says so, and it's tried again every second until the spool stops. Meanwhile the job is still its printer's.
- If a job from before the spool knew languages can't be recognized at the start, as on a full disk, the log says so and it's tried again every ten seconds. Meanwhile the job is listed without its languages, and offered only to agents that haven't said `SPEAKS`.
- `T`, `W` and `I` apply to the instructions after them. The width is 132 by default, and is reduced to the paper's, which `W0` also means. The indent is reduced to half of the width.
- A line that's too wide goes on in the next row, even if the rest is just spaces, and so does one with over 2,048 bytes of overprinting. Tabs stop every eight columns. Backspaces and carriage returns overprint, but what would overprint an earlier row of a folded line gets a row of its own. Other ASCII control characters are discarded, though they still make a row, so a Ctrl-Z after a last page that's full or ejected adds a blank sheet.
- A carriage return by itself doesn't end a line, so text with old Macintosh line ends is printed over itself.
- Each character takes one column, even a wide one or a byte order mark. In a file that isn't UTF-8, each byte is a character.
- Each copy of a file starts on a new sheet. Cover sheets and headings show when the job was collected, in UTC.
- In FORTRAN output, a line that doesn't begin with a carriage control is printed whole.

**Listing and removing**
- Users see the client's three-digit job number, which several jobs may share, and a removal by number covers each that the user may remove. A word of digits is always a number, and not a name.
- A removal's user is its first word, unless more of its words spell the owner of a job that its address has in that queue. Then it's the longest such name, of up to 131 bytes, though a number at the end of the line is always a job's. Anyone but `root` may list either numbers or just their own name. With any other list, their name is taken to run up to the numbers at the end.
- If the disk fails during a removal, each job that it couldn't remove is answered with `it may not have been removed, so try again`, and the rest are still tried.
- A queue that's no longer set up takes no new jobs, but its old ones can still be printed, listed and removed.
