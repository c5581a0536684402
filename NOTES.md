# Notes

## Open questions
SPEC.md is a short brief, and RFC 1179 wasn't at hand to check against. These were decided without the owner.

- **How does a job say which paper it needs?** LPD has no field for it, so each queue has one paper, and a job keeps the paper that its queue had when it arrived.
- **Does a removal request beat "its files remain until printing is confirmed"?** Yes. A job that its owner removes is gone, even if a printer has it.
- **Does an abort take back jobs that were already acknowledged on that connection?** No, it drops only the unfinished one. The RFC's words could cover them all, but their sender has been told that they're safe.
- **Who is `root`?** LPD has no sign-in, so anyone can give any name. A removal therefore only reaches jobs that were sent from the same address, unless it's by `root` on the spool's own machine.
- **May a user remove their own jobs by name?** Yes, since `lprm -` does that. The RFC can be read as letting only `root` use a name.
- **Does every job get a cover sheet?** Only one whose control file asks for it with an `L` line, as in the RFC.

## Rules that must always hold
1. A job is offered only when every file that it names has arrived.
2. A job goes only to a printer that has its paper loaded.
3. Once the spool has accepted my job, it keeps the job and its files until the printer confirms it or I remove it, even through a crash.
4. Pagination never drops or repeats a line of my text.
5. While one printer has my job, no other is given it.
6. Nobody but me or `root` can remove my job.
