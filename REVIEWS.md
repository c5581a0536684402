# Reviews

## 2027-01-07, at 7474fc5
Tried on the built program, over real sockets:
- Collections cut off by a close, a reset, a real minute's stall and a shutdown, and ones with a half-close, lines sent ahead, two connections, a removal partway or a reader that takes over ten minutes.
- 25 kills and shutdowns with four clients and four printers at work. None of 1,313 acknowledged jobs was lost, damaged or confirmed twice.
- Writes that fail for a while, each data file cut short, a linked data folder, a second spool on the same folder, and callers with no token or another address. A really full disk wasn't tried, nor was a real `lpr`.
- 64 MiB jobs of odd text, 100 files with the longest names, up to 14 printers at once in 1 GB, odd line ends and overprinting, and owners' names in older encodings.

### Bugs
The spool has `--queue lp=a4`, and the printers hall and attic.

**1. A `BUSY` that's sent during a long collection doesn't count, so two printers get the whole job.**
- Input: job 1 prints a 32 MiB PDF as `l`. Hall says `NEXT a4`, reads steadily at about 42 KB/s, and sends `BUSY 1` on that connection every two minutes. Attic says `NEXT a4` every two seconds.
- Right: attic gets `NONE` throughout, and hall's `DONE 1` is `OK`. README.md gives a printer its job "for ten minutes from `NEXT` or its last `BUSY`", and rule 5 says that no other is given it meanwhile.
- Seen: at 600 s, attic got job 1 through `END`. At 800 s hall got `END` too, and only then `ERR not_yours` for each of its six `BUSY` lines, and for `DONE 1`. Both had a whole job to print. With 32 copies of a 1 MiB file, attic again got the job at 600 s, and hall's was cut off by `ERR not_yours`.

**2. One user's removal deletes another's jobs, if their names differ only in bytes from 0x80 to 0x9F.** Those are ordinary letters in Windows and DOS code pages.
- Input: from one address, Šimek (`P\x8aimek`, in Windows-1252) sends job 1, and Žimek (`P\x8eimek`) sends job 2. Šimek then asks `\5lp \x8aimek \x8aimek`, as `lprm -` does.
- Right: only job 1 is removed, since nobody but its owner or root can remove a job (rule 6). Each gave their own name. NOTES.md says that such bytes become `?`, but not that two users then become one.
- Seen: `job 001pc: removed` and `job 002pc: removed`. `\5lp \x8aimek 2` removes Žimek's job too, and `\5lp root \x8aimek` removes both, against rule 8. In code page 866, ИВАН's `lprm -` removed ОЛЕГ's job, as both are `????`.

**3. An agent that only closes its sending side is cut off while large jobs are arriving.**
- Input: with `STET_MEMORY=1G`, the size that README.md asks for, job 1 prints 64 MiB as `l`. Three other addresses each begin to send a 64 MiB job, and 0.3 s later hall says `NEXT a4`, closes its sending side and reads.
- Right: hall gets job 1 through `END`, as it does after about a second if it doesn't close that side. The ticket and README.md both say that such an agent hasn't failed. NOTES.md admits this exception, but the ticket allows none.
- Seen: the connection closed with no reply at all, in four tries of four with three or four jobs arriving. The job was freed and kept, so nothing was lost.

### For the owner to decide
Each of these was seen. All but the first two are in README.md or NOTES.md already.
- **A job that's removed during its last part still ends with `END`.** Ann is told `removed` when hall has read none of her 32 MiB file, and hall then gets all of it and `END`, so it prints. One copy of a PDF is just one part.
- **When memory is short, an agent may stop reading for only 2 to 8 seconds,** and not the minute that README.md gives. In 1 GB, with four 64 MiB jobs arriving and four being collected, an agent that paused for 12 s was reset. So was an eleventh printer that asked for such a job while ten were collecting. Their jobs were freed.
- **One printer on two connections can have a job printed twice.** Hall began job 1 on both and closed the second. Attic then got it through `END`, and so did hall's first connection. This is the open question in NOTES.md.
- **A small job whose agent dies still waits ten minutes.** One of 100 KB stayed active after a reset, though the agent had read only its start. One of 1 MB was freed.
- **A name with spaces can remove someone else's job.** With no job of Ann Lee's, `root Ann Lee` removed Ann's. With none of Room 12's, `Room 12 5` removed Room's job 5.
- **A client that dies partway through a file of unknown size** has its half file printed, with no warning.
- **Plain text that begins with `^XA`** waits for a ZPL printer, and only the long listing says why.
- **A few senders can stop the spool.** 7,152 jobs with 44 KB control files, from ten addresses, filled 1 GB. It then refused a two-byte job, and closed on an agent that asked for a large one. A job of 16,000 copies of 64 MiB was also accepted.
- **Some text prints badly.** Lines that end in a carriage return alone are all printed on one row. A Ctrl-Z after a full page adds a blank sheet, and so does a carriage return before that page's form feed.
