# Office print spool

A print spool that accepts jobs by LPD (RFC 1179), paginates plain text, adds cover sheets, and answers listing and removal requests. Printer agents call in on a second port, collect the jobs that suit their paper, and confirm each one. Jobs are kept on disk until then.

## Running it
Build it with `stet build`, and give it at least 1 GB of memory.

    export PRINTERS=hall:change-this-hall-token,attic:change-this-attic-token
    tmp/main --listen 127.0.0.1:5515 --agents 127.0.0.1:5516 --queue lp=a4 --queue tags=labels:40x12

- `--listen` is for LPD clients, which in an office expect port 515.
- `--queue NAME=PAPER` says which paper a queue's jobs need. It knows `a4` (78 columns by 64 lines), `a3` (112x93), `letter` (80x60), `legal` (80x78) and `fanfold` (132x60). For any other paper or size, add `:COLUMNSxLINES`.
- `PRINTERS` has each printer's name and its own secret token.
- `--data DIR` is where jobs are kept, which is `data` by default.

Neither port is encrypted, and LPD has no sign-in, so keep both on a network that you trust.

To try it from bash, send a job, list the queue, and then play the printer:

    exec 3<>/dev/tcp/127.0.0.1/5515
    printf '\2lp\n\3%s dfA001pc\nhello\n\0\2%s cfA001pc\nHpc\nPann\nLann\nfdfA001pc\n\0' 6 24 >&3
    head -c 5 <&3 >/dev/null
    exec 3<>/dev/tcp/127.0.0.1/5515; printf '\3lp\n' >&3; cat <&3

    exec 3<>/dev/tcp/127.0.0.1/5516
    printf 'HELLO change-this-hall-token\nNEXT a4\n' >&3; sed '/^END$/q' <&3
    printf 'DONE 1\n' >&3; head -n 1 <&3

## The agents' protocol
An agent sends one line at a time.

| Line | Meaning | Reply |
|-|-|-|
| `HELLO token` | Signs in. It has to come first. | `OK`, `ERR bad_token` or `ERR try_later` |
| `NEXT paper …` | These papers are loaded, and the printer is free. | `NONE`, or the oldest job for one of them |
| `DONE id` | The job was printed, so the spool deletes it. | `OK` |
| `BUSY id` | It's still printing. | `OK` |
| `RETURN id` | It can't be printed here now. No printer is offered it for a minute. | `OK` |

A job is the line `JOB id paper`, then its parts in order, and then `END`. A part is a line followed by that many bytes:
- `PAGE size` is one sheet of plain text, to print and eject.
- `FILE format size` is a file just as the client sent it. The format is `raw`, `postscript`, `cif`, `dvi`, `plot`, `ditroff`, `troff` or `raster`.

A printer has its job for ten minutes from `NEXT` or its last `BUSY`, even if the connection drops or the spool restarts. After that, another may be given it. So read the whole job before printing it, and send `BUSY` every few minutes. A printer has one job at a time, and `NEXT` gives up any that it hasn't confirmed, so it may be sent the same id again.

`ERR gone` means that the job was removed or already confirmed, and `ERR not_yours` that this printer doesn't have it. Either can answer any line about a job, or come in place of a job or its next part. The spool closes the connection after any other error. Those include `ERR bad_command`, and `ERR down`, which means that the disk failed and the line should be sent again later.

## What's proved
- **Assembly.** A job is put together exactly when its control file and every file that it names have arrived, and it gets the files that arrived under those names. Nothing else can be saved as a job. Reading the files off the connection, and parsing the control file, are only tested.
- **Paper.** A job is saved with its queue's paper. A printer that asks is given the oldest free job for a paper that it named, and none only if there isn't one.
- **One printer at a time.** A job isn't given to a printer while another's time with it is running, and only the printer that has it can confirm it, keep it or give it back.
- **Keeping jobs.** Accepting, offering, confirming or removing one job never changes another job or its files. A job is deleted only when its printer confirms it or it's removed.
- **Removal.** A job is removed only in its owner's name or root's, and only from its sender's address or the spool's own machine. Its owner always can, from that address.
- **Pagination.** Each page, followed by the text that's left, has exactly the visible characters and line ends of the text before, in order. The pages end only when the text does, and none has more rows than it's allowed. Spaces, tabs, the width of rows and sending each page once are only tested.

The proofs take the store's tables on trust. Three more rules are checked on every change, and nothing is saved if one is broken: a job is never edited, its files come and go only with it, and it leaves nothing behind.

The rest is only tested. That includes both protocols, that a file reads back as it was sent, cover sheets, headings, FORTRAN output, listings, quotas, and that an acknowledged job survives a crash, a power loss or a full disk. The tests' LPD client is our own, and no real `lpr` has been tried.
