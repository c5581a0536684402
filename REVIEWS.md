# Reviews

## 2027-01-07, at 7474fc5
Tried on the built program, over real sockets:
- Collections cut off by a close, a reset, a real minute's stall and a shutdown, and ones with a half-close, lines sent ahead, two connections, a removal partway or a reader that takes over ten minutes.
- 25 kills and shutdowns with four clients and four printers at work. None of 1,313 acknowledged jobs was lost, damaged or confirmed twice.
- Writes that fail for a while, each data file cut short, a linked data folder, a second spool on the same folder, and callers with no token or another address. A really full disk wasn't tried, nor was a real `lpr`.
- 64 MiB jobs of odd text, 100 files with the longest names, up to 14 printers at once in 1 GB, odd line ends and overprinting, and owners' names in older encodings.

### Bugs
The spool has `--queue lp=a4`, and the printers hall and attic.

**1. A `BUSY` that's sent during a long collection doesn't count, so two printers get the whole job.**
- Input: job 1 prints a 32 MiB PDF as `l`. Hall says `NEXT a4`, reads steadily at about 42 KB/s, and sends `BUSY 1` on that connection every two minutes. Attic says `NEXT a4` every two seconds.
- Right: attic gets `NONE` throughout, and hall's `DONE 1` is `OK`. README.md gives a printer its job "for ten minutes from `NEXT` or its last `BUSY`", and rule 5 says that no other is given it meanwhile.
- Seen: at 600 s, attic got job 1 through `END`. At 800 s hall got `END` too, and only then `ERR not_yours` for each of its six `BUSY` lines, and for `DONE 1`. Both had a whole job to print. With 32 copies of a 1 MiB file, attic again got the job at 600 s, and hall's was cut off by `ERR not_yours`.

**2. One user's removal deletes another's jobs, if their names differ only in bytes from 0x80 to 0x9F.** Those are ordinary letters in Windows and DOS code pages.
- Input: from one address, Šimek (`P\x8aimek`, in Windows-1252) sends job 1, and Žimek (`P\x8eimek`) sends job 2. Šimek then asks `\5lp \x8aimek \x8aimek`, as `lprm -` does.
- Right: only job 1 is removed, since nobody but its owner or root can remove a job (rule 6). Each gave their own name. NOTES.md says that such bytes become `?`, but not that two users then become one.
- Seen: `job 001pc: removed` and `job 002pc: removed`. `\5lp \x8aimek 2` removes Žimek's job too, and `\5lp root \x8aimek` removes both, against rule 8. In code page 866, ИВАН's `lprm -` removed ОЛЕГ's job, as both are `????`.

**3. An agent that only closes its sending side is cut off while large jobs are arriving.**
- Input: with `STET_MEMORY=1G`, the size that README.md asks for, job 1 prints 64 MiB as `l`. Three other addresses each begin to send a 64 MiB job, and 0.3 s later hall says `NEXT a4`, closes its sending side and reads.
- Right: hall gets job 1 through `END`, as it does after about a second if it doesn't close that side. The ticket and README.md both say that such an agent hasn't failed. NOTES.md admits this exception, but the ticket allows none.
- Seen: the connection closed with no reply at all, in four tries of four with three or four jobs arriving. The job was freed and kept, so nothing was lost.

### For the owner to decide
Each of these was seen. All but the first two are in README.md or NOTES.md already.
- **A job that's removed during its last part still ends with `END`.** Ann is told `removed` when hall has read none of her 32 MiB file, and hall then gets all of it and `END`, so it prints. One copy of a PDF is just one part.
- **When memory is short, an agent may stop reading for only 2 to 8 seconds,** and not the minute that README.md gives. In 1 GB, with four 64 MiB jobs arriving and four being collected, an agent that paused for 12 s was reset. So was an eleventh printer that asked for such a job while ten were collecting. Their jobs were freed.
- **One printer on two connections can have a job printed twice.** Hall began job 1 on both and closed the second. Attic then got it through `END`, and so did hall's first connection. This is the open question in NOTES.md.
- **A small job whose agent dies still waits ten minutes.** One of 100 KB stayed active after a reset, though the agent had read only its start. One of 1 MB was freed.
- **A name with spaces can remove someone else's job.** With no job of Ann Lee's, `root Ann Lee` removed Ann's. With none of Room 12's, `Room 12 5` removed Room's job 5.
- **A client that dies partway through a file of unknown size** has its half file printed, with no warning.
- **Plain text that begins with `^XA`** waits for a ZPL printer, and only the long listing says why.
- **A few senders can stop the spool.** 7,152 jobs with 44 KB control files, from ten addresses, filled 1 GB. It then refused a two-byte job, and closed on an agent that asked for a large one. A job of 16,000 copies of 64 MiB was also accepted.
- **Some text prints badly.** Lines that end in a carriage return alone are all printed on one row. A Ctrl-Z after a full page adds a blank sheet, and so does a carriage return before that page's form feed.

## 2027-01-07, a second look, at 07ae6e0
The code is the same as above, so those bugs still stand. Tried on the built program, where that review hadn't looked:
- A changed byte in the stored files, slow but steady readers and senders, and the disk that a backlog of up to 10 GiB takes.
- Ten clients, four printers and three callers who list and remove, all at once in 1 GB, with jobs of up to 64 MiB. None of the 599 acknowledged jobs that weren't up for removal was lost, damaged or confirmed twice.
- 64 MiB of each of the 256 byte values, which all came back whole. 300 jobs of unknown size from clients that close without waiting, and `DONE` followed at once by a close or a reset, which all counted.
- About 19,000 random texts as `f` and `p`, with widths, indents, tabs and overprinting. None lost a character or ran off its sheet, and the half that were compared with a separate model of the layout all matched it.
- Upgrading with 3,004 jobs from the builds before each of the last two tickets, going back, and moving the spool to `::1`.
- Still not tried: a really full disk, a change of the clock, and a real `lpr` or printer.

### Bugs
The spool has `--queue lp=a4`, and the printers hall and attic.

**1. One damaged job holds up all the jobs behind it, and nobody can remove it.**
- Input: job 1 is Ann's 2 MiB PDF, jobs 2 and 3 are Bob's `hello\n`, and job 4 has 60 MiB, so that the files reach `data/store/*.table`. Stop the spool, change one byte of the PDF in that table, and start it. Hall and attic say `NEXT a4` in turn, and root and Ann each try to remove job 1.
- Right: job 1 can't be printed, but Bob's jobs are, at the latest once root has removed it. A removal gets a reply. Or else the spool refuses to start on damaged data, as it has an exit code for that.
- Seen: it starts, and every `NEXT` picks job 1, gets `ERR down` and frees it for the next printer to pick. `\5lp root 1` and `\5lp ann 1` each panic with `damaged_row`, and the connection is reset with no reply. `REJECT 1 bad` is `ERR not_yours`. A restart changes nothing. Meanwhile job 1 is listed as just waiting, and new jobs are still acknowledged, so their clients delete their own copies. The log says to restore the file from a backup, which README.md never mentions.

**2. A slow agent that never stops reading is cut off, so it can never collect its job.**
- Input: job 1 prints a 1 MiB PDF as `l`, and job 2 prints `hello\n`. Hall says `NEXT a4` and reads 480 bytes every quarter of a second, which is the speed of a 19,200 baud line. If it's cut off, it connects and asks again.
- Right: hall gets `END` after about 546 s, within its ten minutes. README.md and the ticket cut off only an agent that "stops reading" for a minute, and give no lowest speed.
- Seen: in three tries of three, the connection was reset after 128,029 bytes, and hall was next given job 1 from the beginning, so job 2 was never reached. The log says that it "didn't read anything for 60000 ms". The same happened at 960 bytes a second. At 2,500 and above, it got the whole job.

**3. The spool takes far more disk than README.md says to allow.**
- Input: 160 jobs, each 64 MiB of random bytes, from 20 addresses. Then, 200 times, hall collects and confirms one and another is sent, so that 10 GiB are always waiting.
- Right: `data` stays within about 13 GiB. README.md says "Beside the jobs themselves, allow 3 GB of disk".
- Seen: it reached 18.6 GiB. With 4 GiB waiting, it reached 7.2 GiB. The room came back once the queue was empty.

**4. In the 1 GB that README.md asks for, the spool runs out of memory within its own limits, and resets callers.**
- Input: with `STET_MEMORY=1G`, four addresses each send ten 64 MiB jobs of unknown size (125899906843000), one after another, while four printers collect and confirm them.
- Right: each `NEXT` gets its job or `NONE`, after a wait if need be. A job that there's no memory for is refused with the byte 1, as NOTES.md says.
- Seen: in five runs of five, agents that were reading at full speed were reset one to five times, and the log had `task stopped: Memory`. Each job was printed on a later try. With two printers, or with counted sizes, a run had no resets. In the mixed load above, two of 1,058 senders were likewise reset as their jobs were being saved, with no refusal.

### For the owner to decide
Each of these was seen, and isn't in the list above.
- **A job of unknown size can be refused when its client has already gone.** With 1,000 jobs waiting from its address, a client was told to go ahead at every step, sent its file and closed. The job was then dropped as `over_quota`, and only the log says so. The spool could have known before the file was sent.
- **A second job for the same data file is acknowledged, and then dropped.** One connection sent `df`, and then two control files that print it. Every file was acknowledged, and only the first job was queued. NOTES.md gives this rule.
- **A printer can't reject a job on the connection that's collecting it.** Hall read `FILE raw 33554437`, said `REJECT id too big` and closed. No rejection was kept, and it was given the same job three times of three. The first review's bug 1 is the same for `BUSY`.
- **A spool that's down for ten minutes can have a job printed twice.** Hall collected job 1 and said `BUSY`, and the spool was stopped for 605 s. Attic asked first and got the job, and hall's `DONE 1` was `ERR not_yours`.
- **A name that's given twice in `PRINTERS` is accepted without a warning.** With `hall:A,hall:B`, both agents were sent job 1 whole.
- **Li and Li Li can remove each other's jobs,** from one address. `\5lp Li Li`, which is Li's `lprm -`, removed Li Li's active job and left Li's. With no job of Li Li's, the same line is her plain `lprm`, and it removed Li's job.
- **A user whose name is a number can't be picked by name.** User 10442's `lprm -` removed nothing, and root's `lprm 101`, meant for user 101, removed Bob's job 101.
- **Records that are padded with spaces come out double-spaced.** Sixty short lines, each padded to 80 columns, took two a4 sheets, with a blank row after each. In FORTRAN records of 133 columns, an underline came two rows below its text.
- **A page doesn't say what encoding it's in, and may have two.** A Latin-1 file that's printed as `p` has `Zoë` in UTF-8 in its heading, and in Latin-1 below. A UTF-8 byte order mark takes a column, and makes a FORTRAN file's first carriage control print as text. A row may have 78 Chinese characters, which is twice a4's width.
