# Office print spool

This is a print server for an office with several printers, and with older systems that print by LPD (RFC 1179). Those systems send their jobs to the spool, which keeps them on disk. Each printer has an *agent*, a small program of your own that calls in on a second port, says which paper is loaded, and collects a job that suits it. The spool paginates plain text, adds cover sheets, and keeps each job until its printer confirms it or a user removes it.

## Printing a first job
Build the spool and start it in bash. This one has the queue `lp`, whose jobs need A4 paper, and the printers hall and attic.

```bash
stet build
export PRINTERS=hall:change-this-hall-token,attic:change-this-attic-token
tmp/main --listen 127.0.0.1:5515 --agents 127.0.0.1:5516 --queue lp=a4
```

It logs two warnings, which "The first start" explains, and prints these lines, in either order, once it's ready:

```text
listening for agents on 127.0.0.1:5516
listening for LPD on 127.0.0.1:5515
```

In a second terminal, send a job as an LPD client would. The lines name the queue, send a data file of 6 bytes, and send a control file of 30 bytes, which says that Ann wants that file printed as text.

```bash
exec 3<>/dev/tcp/127.0.0.1/5515
printf '\2lp\n' >&3
printf '\3%s dfA001pc\nhello\n\0' 6 >&3
printf '\2%s cfA001pc\nHpc\nPann\nfdfA001pc\nNhello.txt\n\0' 30 >&3
head -c 5 <&3 | od -An -tu1
```

The spool acknowledges the queue, and each file's name and contents, with a 0. The last one means that the job is on disk.

```text
   0   0   0   0   0
```

List the queue:

```bash
exec 3<>/dev/tcp/127.0.0.1/5515
printf '\3lp\n' >&3
cat <&3
```

```text
Rank   Owner      Job  Files                                 Total Size
1st    ann        001  hello.txt                             6 bytes
```

Now play hall's agent. It signs in, asks for a job on A4, reads that to its end and confirms it.

```bash
exec 3<>/dev/tcp/127.0.0.1/5516
printf 'HELLO change-this-hall-token\nNEXT a4\n' >&3
sed '/^END$/q' <&3
printf 'DONE 1\n' >&3
head -n 1 <&3
```

```text
OK
JOB 1 a4
PAGE 6
hello
END
OK
```

The queue is now empty. Press Ctrl-C in the first terminal to stop the spool.

## Running it
- `--listen HOST:PORT` is where LPD clients connect. In an office they expect port 515.
- `--agents HOST:PORT` is where the printers' agents connect.
- `--queue NAME=PAPER` sets up a queue, and says which paper its jobs need. Give it once for each queue. The spool knows `a4` (78 columns by 64 lines), `a3` (112x93), `letter` (80x60), `legal` (80x78) and `fanfold` (132x60). For any other paper or size, add `:COLUMNSxLINES`, as in `tags=labels:40x12`.
- `--data DIR` is where jobs are kept, which is `data` by default. Only the user who runs the spool can read it.
- The variable `PRINTERS` has each printer's name and its secret token. Make each token from at least 16 random bytes, and give each printer a name of its own.

Give the spool at least 1 GB of memory. Its disk needs two or three times the size of the waiting jobs, and 3 GB more for the store's log and reserve. For example, 4 GiB of jobs took 8.1 GiB.

Neither port is encrypted, and LPD has no sign-in, so keep both on a network that you trust.

### The first start
The log, which goes to standard error, has two warnings at first.
- One says that the data folder has no store, and asks for `DATA_THERE=1`. That's expected at the first start. Set the variable for every later one, and the spool will refuse to start if its data is missing, as when a disk isn't mounted. Without it, the spool would start with empty queues.
- The other asks for `BACKUP_SENT`, and comes at every start until that's set. If you can do without a backup of the waiting jobs, set `BACKUP_SENT=none`. Otherwise run `stet deploy backup`, which writes the tool `out/backup`, and set the variable to the folder where `out/backup send` writes its receipt.

### Exit codes
| Code | Meaning |
|-|-|
| 0 | It was stopped by SIGTERM or Ctrl-C, and shut down cleanly. |
| 1 | It failed for a reason that has no code of its own, such as a port that's in use. |
| 2 | A setting is wrong or missing, `DATA_THERE` is set and there's no data, or this build can't keep the data that's there. |
| 3 | Another spool is using the data folder, or the folder is older than its last backup. |
| 4 | The data is damaged. See "Damaged jobs". |
| 101 | A bug made it panic. |
| 102 | It ran out of memory. |
| 143 | A shutdown interrupted a write. |

## Sending, listing and removing jobs
A client sends a job's control file and data files in any order, and the job is queued when the last one arrives. Files that are printed as `p` or `r` are paginated, and so are `f` files that aren't in a printer's language. Every other file goes to the printer untouched. A job gets a cover sheet if its control file asks for one with an `L` line.

Anyone may list a queue, as `lpq` does, and may pick jobs by their numbers or owners. The long listing also says what each job is waiting for, or which printer has it.

A job can be removed, as `lprm` does, by its owner or by `root`, from the address that sent it. From a loopback address, which is the spool's own machine, `root` can remove any job. A request picks jobs by their numbers or owners. With no list, it's for the oldest job in that queue that a printer has and that the user may remove. A job that's removed is gone, even if a printer has it.

## Writing an agent
An agent connects to the `--agents` port, and then works like this:
1. It signs in with `HELLO`, and may say with `SPEAKS` which languages its printer understands.
2. It says `NEXT` with the papers that are loaded. If the answer is `NONE`, it asks again a little later.
3. It reads the whole job, through `END`, before it prints any of it. If an error comes in place of `END`, the job mustn't be printed.
4. It prints the job, and says `BUSY` every few minutes meanwhile.
5. It says `DONE`, or `RETURN` or `REJECT` if it couldn't print the job, and goes back to step 2.

An agent sends one line at a time, of up to 1,024 bytes. A longer `REJECT` is cut to that.

| Line | Meaning | Reply |
|-|-|-|
| `HELLO token` | Signs in. It has to come first. | `OK`, `ERR bad_token` or `ERR try_later` |
| `SPEAKS language …` | The printer speaks just these, until the connection ends or it says so again. A job that it already has isn't affected. | `OK` |
| `NEXT paper …` | These papers are loaded, and the printer is free. | `NONE`, or the oldest free job for one of them that it can print |
| `DONE id` | The job was printed, so the spool deletes it. | `OK` |
| `BUSY id` | It's still printing. | `OK` |
| `RETURN id` | It can't be printed here now. No printer is offered it for a minute. | `OK` |
| `REJECT id reason` | It can never be printed here. Other printers may have it at once, and if they all reject it, it stays until it's removed. The reason is the rest of the line, cut to 131 bytes. | `OK` |

A job is the line `JOB id paper`, then its parts in order, and then `END`. A part is a line followed by that many bytes:
- `PAGE size` is one sheet of plain text, to print and eject. It's in its file's encoding. If a `p` file isn't UTF-8, its headings are in Latin-1, with `?` for each character that Latin-1 lacks. Other headings and cover sheets are in UTF-8.
- `FILE language size` is a file just as the client sent it, in any language but `text`.

An agent that hasn't said `SPEAKS` is offered jobs in any language, and gets every recognized file as `FILE raw`.

### How long a printer has its job
A printer keeps its job for as long as it's collecting it, and for ten minutes from `NEXT` or its last `BUSY`. If fewer than nine of those are left when `END` is due, they start again, so it has at least five after `END`. That time is kept if the connection drops after `END` or the spool restarts, but it goes on running while the spool is down. Once it's up, another printer may be given the job.

A printer has one job at a time, and `NEXT` gives up any that it hasn't confirmed, so it may be sent the same id again. Lines that are sent during a collection aren't read until it has ended, so an agent has to read the whole job even to reject it. If the connection ends before the spool has sent `END`, the job is free for any printer at once.

### Errors
`ERR gone` means that the job was removed or already confirmed, and `ERR not_yours` that this printer doesn't have it. Either can answer any line about a job, or come in place of a job, its next part or `END`.

The spool closes the connection after any other error. Those include `ERR bad_command`, and `ERR down`, which means that the disk failed or the job is damaged, and the line should be sent again later. It also closes a connection that's idle for 15 minutes, or whose agent stops reading a job for a minute or reads it very slowly (see "Limits").

## Languages
The languages are `text`, `pdf`, `pcl`, `pclxl`, `zpl`, `raw`, `postscript`, `cif`, `dvi`, `plot`, `ditroff`, `troff` and `raster`. Clients mark almost everything `f` or `l`, so such a file is recognized by its very first bytes:

| It begins with | Language |
|-|-|
| `%!`, or one Ctrl-D and `%!` | `postscript` |
| `%PDF-` | `pdf` |
| ESC and `E` | `pcl` |
| `^XA` | `zpl` |
| ESC and `%-12345X` | The name in the first `@PJL ENTER LANGUAGE=NAME` whose line feed is within the first 16,384 bytes, if that's `postscript`, `pdf`, `pcl` or `pclxl`. Otherwise `raw`. |

That PJL line's letters may be in either case, with spaces around `=`, and spaces or a carriage return after the name.

A recognized file is never paginated, and each copy is one part with all of its bytes. **So plain text that begins with those bytes is taken for that language.** To print it as text, or to print PostScript's source, send it as `p`.

A paginated file needs `text` unless it's empty, and any other needs the language that it's sent in. A job is never split, so it keeps its place until one printer speaks all that it needs. A printer that doesn't speak `text` gets the job without its cover sheet.

The long listing has a waiting job's languages if it needs anything but `text`, and each printer that has rejected a job:

    ann: 1st, waiting for a4 (pdf)           [job 001pc]
            report.pdf                       204800 bytes
            rejected by hall: out of memory

## What's proved and what's only tested
Stet's compiler proves the claims in the code for every input, and `stet prove` checks them. The main ones are these:
- A job is saved only with every file that it names, and those files are read back byte for byte.
- `NEXT` picks only a job that suits the printer's paper and languages, that it hasn't rejected, and that no other printer is collecting or still has time to print.
- A job is deleted only when its printer confirms it, or someone who may remove it asks.
- Pagination never drops or repeats a line of text.

The proofs take the store and the network listener on trust. It's only tested that an acknowledged job survives a crash, a power loss or a full disk, and that callers who act at once don't upset each other. Listings, the layout of pages, most parsing and most replies are only tested too. The tests' LPD client is our own, and no real `lpr` or printer has been tried. "The proofs in detail" has the whole list.

## Limits
- A job may have 64 MiB of data in 100 files. One address may have 1,000 jobs or 1 GiB waiting, and the spool 10,000 jobs. Jobs never expire.
- An agent can read too slowly. One that reads steadily at 1,920 bytes a second is cut off, and one at 2,500 isn't. An agent for a slow printer should read the job into a file first.
- In 1 GB of memory, with several 64 MiB jobs at once, a sender or an agent may be reset, and an agent that has closed its sending side may be cut off. Acknowledged jobs are kept.
- A `REJECT` that's sent during a collection is lost if the agent closes before the job's end, so that printer may be given the job again.
- A printer's ten minutes run while the spool is down. After a long stop, another printer may be given a job that the first has printed but couldn't confirm.
- A name that's given twice in `PRINTERS` is one printer, so both agents can get the same job.
- LPD doesn't say where a name ends. `Li Li` is both Li's `lprm -` and Li Li's plain `lprm`, so from one address either can remove the other's job. "Names with spaces" has more such cases.

## Rarer cases
NOTES.md has the rules that must always hold, and the small ones that aren't given here.

### Collections that don't reach their end
`END` is sent only if the printer still has the job by that same `NEXT`. If the job was removed, or the printer gave it up on another connection, `ERR gone` or `ERR not_yours` comes in place of the next part or of `END`, and the job mustn't be printed. `ERR down` comes in place of `END` if the ten minutes had to start again and the disk failed.

If the connection ends after `NEXT` has picked a job and before the spool has sent `END`, the collection has failed. That goes for a close, a reset and the spool's own closing of it. It doesn't go for an agent that only closes its sending side and goes on reading, unless its job has to wait for memory. The job is freed as soon as the spool notices, even on a full disk, and the log names it and the printer. It keeps its id, place, files and rejections, and any printer that it suits may have it at once, from the beginning. Only the collection of a printer's latest `NEXT` counts. A `BUSY` on another connection doesn't save it, and its failure doesn't cut short the minute after a `RETURN`. There are two limits:
- The spool can't tell what an agent has read, so a small job that went whole into the network counts as sent, and an `END` can't be taken back once it's on its way.
- If the spool itself is stopped or killed partway, the ten minutes may still apply.

### Damaged jobs
The spool finds that a job's files have changed on disk only when it reads them, for a `NEXT`, a `DONE` or a removal, or at its start for a job from before it knew languages. The log then says `job 1 is damaged`, and the long listing has `damaged` in place of the job's waiting status. The job keeps its rank, has no mark in the short listing, and isn't offered. After a restart it's listed as waiting until it's found again.
- The `NEXT` that finds it gets `ERR down`, and the next one gets the job behind it.
- It can't be deleted, so a removal answers `job 001pc: damaged, not removed`, and goes on to the rest. It still counts toward its sender's limits.
- If a printer already has it, `DONE` is `ERR down` until that printer's ten minutes are up, and soon after that `ERR not_yours`. The printer may say `NEXT` at any time.

The store can't tell damage from a disk that fails a read, so a job is also listed as `damaged` while that lasts. The spool reads each such job again after a second, and then after pauses that double up to ten minutes. Once it reads whole, it's offered again without a restart, and the log says so.

**Damage may stop more than its own job, so deal with it soon.** Small files share a block on disk, and are damaged together. The store can't merge a damaged table, so it stops giving back that room, and it may come to refuse new jobs, `DONE` and removals, after which unconfirmed jobs are printed again. If the damage is in the store's own records, or shares a block with them, the spool won't start, and exits with 4.

To mend it, stop the spool and copy the damaged file in `data/store` from a backup. The log names that file. With no backup, keep clients away while the printers finish the other jobs, and note the damaged ones in each queue's long listing. Then stop the spool, move its data folder aside, start it afresh without `DATA_THERE`, and have those jobs sent again.

### Empty and uncounted files
LPD uses size 0 both for an empty file and for one of unknown size. If the only byte to arrive after it is one 0, followed by two seconds of silence or by the client's close, the file is empty. It's acknowledged, and the connection goes on. Anything else is a file of unknown size, which ends when the client closes the connection and keeps every byte.

So a client that streams a lone 0 and then stalls for two seconds is taken to have sent an empty file. And one that sends an empty file has to wait for the answer, or what it sends next becomes part of that file.

A data file's size of 1,000,000,000,000 or more, up to 18,446,744,073,709,551,615, also means that the size is unknown. Such a file ends only at the client's close, even if it's a lone 0. A smaller size that doesn't fit the job is refused at once.

A client that has closed can't be told of a refusal. So a file of size 0 or of unknown size is refused at the line that announces it, unless the spool and that address have room for one more job of 64 MiB: under 10,000 jobs in all, and under 1,000 jobs and at most 960 MiB from that address. The room isn't reserved, so such a job can still be refused after the close, and then only the log says so. That happens if:
- other jobs take the room while it's arriving,
- its files come to over 64 MiB, or the file is its 101st,
- the disk fails, or the disk or memory is full.

It's also lost if its control file, or another of its files, hadn't been sent by the close.

### Names
A name that isn't UTF-8 is read as Latin-1, so the same letters in either are one name. It's cut to 131 bytes, counted as it's shown. Control characters are shown as `?`, and so are the letters that Windows and DOS code pages have from 0x80 to 0x9F. Names that differ in those are still different owners, so to pick such a job, give the name as its client sent it, or the job's number.

### Names with spaces
In a listing or root's removal, a list that's exactly the name of someone who has a job in that queue, and isn't just numbers, picks that owner's jobs and no others. Any other list is read word by word. LPD can't say where a name ends, so these limits remain:
- Root's `Ann Lee` still means Ann and Lee when Ann Lee has no job there, as when hers has just been printed. Likewise `Room 12` then means Room and job 12. While she has one, ask for Ann and for Lee separately.
- The name has to be the whole list, with the same spacing. `Ann Lee 12` means Ann, Lee and job 12.
- A name that's just numbers, such as `12 5`, can't be picked by name.
- Names are kept to 131 bytes. If that drops a whole word from one, give just the part that a listing shows.
- A removal begins with who is asking, which can be misread too. `Room 12 5` is from Room, and removes Room's jobs 12 and 5, unless Room 12 has a job in that queue from the same address. `root beer 2` is root's, unless the user `root beer` has such a job. `Li Li` is Li Li's if she has such a job, and otherwise it's Li asking for all of Li's.

### Jobs from older builds
A job that was waiting before the spool kept exact names has only the name that's shown. So one that's listed as `?imek` belongs to everyone whose name is shown that way: Šimek can still remove it, but so can Žimek from the same address, and either name picks it in a listing or in root's removal. That older build won't start on the data once this one has saved a job there.

A job that was waiting before the spool knew languages is recognized at each start, and is then treated as a new one is. That older build won't start on the data once this one has saved a job or a rejection there.

## The proofs in detail
In these rules a printer is a name in `PRINTERS`, however many agents use it.

**Every change to the store,** including any that's added later, keeps these rules. They're also checked as the spool runs, and nothing is saved if one is broken.
- A new job has every file that it names, at its full size, and an id that no job has had.
- A job is never edited, its files come and go only with it, and it leaves nothing behind.
- A job is deleted only in the name of the printer that has it, or of someone who may remove it.
- A job never passes straight from one printer to another while the first one is collecting it or its time is running. This doesn't stop a change from ending that time early, as a failed collection does.
- A rejection is kept for as long as its job is, and no change hands a job to a printer that has rejected it.

**Receiving**
- A data file is exactly the bytes that were read from the client, under the name that it gave. One of unknown size ends only when the client closes the connection. The exception is a lone 0 after size 0 that's followed by the close or by a two-second wait that times out, which is an empty file. A job is put together exactly when its control file and every file that it names have arrived, and nothing else can be saved as a job.
- Once its job has any turn that it needs as a large one, a client is told to go ahead with a data file exactly when its announced size fits the job. If that size is 0 or at least 1,000,000,000,000, it's exactly when the spool and the sender have room for another job of 64 MiB. The file is read to its size, unless that's 0 or that huge.
- The job is saved with those files, its sender's address, its queue, that queue's paper and the languages that its files need. Once a job is whole, the spool doesn't go on until the store has said that it's saved.
- A file is added to a job unless that would pass 64 MiB or 100 files, and a whole job is taken unless the spool has 10,000 jobs, or its sender would pass 1,000 jobs or 1 GiB. It can still be refused if the disk fails or is full, and if memory is short it can be refused or its sender reset.
- Parsing lines and control files is only tested, as is passing on the size that a control file's line announced, and when acknowledgements are sent. So are the limits on control files, on how much a file of unknown size may have and on large jobs at once. It's also only tested that the listener sees the close or silence after a lone 0, and that a file of unknown size with no room is refused without waiting for a turn.

**Printers**
- Only an agent whose token was accepted is served, and only in its own printer's name. No other code can call the function that reads a job's files, though their first 64 KiB are read to find an old job's languages, and a damaged job's are read through to see if they're whole again.
- `NEXT` picks the oldest free job that suits the printer, and none only if there isn't one. A job suits if the printer named its paper, speaks its languages and hasn't rejected it, and it isn't marked as damaged. It isn't free while another printer is collecting it, however long that takes.
- The printer is given ten minutes, and before `END` it's seen to have nine left or is given ten again. Only it can confirm the job, keep it for ten more, give it back or reject it. A job that's given back is nobody's, and is set aside for a minute. One that's rejected keeps its files, and is free at once.
- If sending a job fails before `END` has gone into the network, the spool tries to free it, and notes it for another try if the disk fails. After `END`, it doesn't try.
- That frees the job exactly when the printer still has it by that same `NEXT`. A freed job is nobody's and isn't set aside. It keeps its place, files and rejections, and other printers keep their jobs.
- A printer that has said what it speaks is sent no part in another language, not even a cover. That rests on a check of the job's actual files each time that it's sent, which ends the connection if it fails.
- Each part of a job is sent only after a new check that the printer still has it by that same `NEXT`, and no other job's files are read for it. So is `END`, whose check comes after the last part has gone into the network and the printer's time has been saved.
- A job is marked as damaged only when the store reports damage. Marking changes no job or file, touches no other job, and doesn't cut its printer's time short.
- Accepting, confirming or removing one job never changes another or its files, and offering one changes no job or file.
- Parsing an agent's lines is only tested, as are the replies around a job's parts, which ends of a connection make sending fail, and finding the languages of jobs from before the spool knew them. So is freeing a job after a panic or on a full disk, and trying again after the disk has failed.
- It's also only tested that `SPEAKS` lasts for just its connection, that each `NEXT` has an id of its own (a random 63-bit number), and that a printer's time can run out once it has been sent `END`. The same goes for finding and marking the job whose files are damaged, and for offering it again once they can be read, and not before.

**What's printed**
- A file that's read from the store is the one that was saved, byte for byte.
- A job's parts hold each copy of each document, once and in order. For paginated files that means every visible character and line end, with FORTRAN's first column turned into line ends. For other files it means every byte.
- A file is recognized exactly when it's printed as `f` or `l` and begins as in the table above, and the first four rows give its language. Each copy is then one part with all of its bytes, in that language, or in `raw` if the agent hasn't said what it speaks.
- No page of text has more rows than its paper, allowing two for a heading. A part that's passed on for sending is sent once, with its size and exactly its bytes, unless the sending stops with an error.
- It's only tested which language a PJL header names, which one an unrecognized file's `FILE` line has, that the job and files that were read are the ones passed on for printing, and that each part is passed on for sending. Spaces, tabs, where overprinting lands, the width of rows, where pages break, and the text and encoding of cover sheets and headings are only tested too.

**Removal**

These rules compare names once they've been decoded and cut. For a job from before the spool kept exact names, they compare them as they're shown.
- Unless the store fails or the job is damaged, a job that a request picks is removed exactly when its owner or root asks from its sender's address, or root asks from the spool's own machine. The address is the connection's.
- The line `\5QUEUE OWNER NUMBER`, from the sender's address, picks the job in its owner's name, even if that name has spaces, for names of up to 131 bytes. A list picks exactly the jobs in that queue that it names, and no other job is removed.
- If the whole list in root's removal is the name of someone with a job in that queue, isn't just numbers and is at most 131 bytes, it picks that owner's jobs and nobody else's.
- A request with no list picks the oldest job in that queue that a printer has and that the user may remove, and none only if there isn't one.
- Apart from root's, a request is read as a user's only if it has that user's name, and then nothing but numbers or the name again. "Names with spaces" has the lines that can still be read in two ways.
- Each job that was picked is tried, whatever becomes of the others, and is answered `removed` only if it was.
- It's only tested that decoding keeps different names apart, that a job is saved with its owner's exact name, and that a client needn't wait for the reply. Lists of over 131 bytes, splitting a list into its words, and the other answers are only tested too.

The proofs say what happens when a request is carried out. That each one is carried out and gets the right reply is only tested, as is sending the job that `NEXT` picked.

Most of the proofs are about calls that don't panic. Names in LPD are believed, since it has no sign-in.

## Working on the code
src/main.stet starts both listeners.
- lpd.stet serves a client. It hands jobs to receiving.stet, listings to listing.stet and removals to removal.stet. selection.stet reads who is asking and for which jobs.
- agents.stet serves a printer. sending.stet sends its job, printout.stet makes that job's parts, and collections.stet deals with how a collection ends.
- state.stet has the stored data, and its parts in src/state have every way to change it.

`stet test` runs the tests. Those in src/main.tests run the whole spool on a simulated network and disk, with the helpers in src/scenes. With `--scripts`, it also runs the scripts in test/ against the built program. The scripts in slow/ are run by hand: one has an agent that stops reading for a real minute, and one has two that take 13 minutes over a job.
