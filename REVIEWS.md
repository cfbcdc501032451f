# Reviews

## 2027-01-09, of f6c7395
Four bugs, each seen in the built program on ext4. Unless another folder is given, `r` begins like this:

```sh
mkdir r; for i in $(seq 10 49); do echo "result $i" > r/run-$i; done
prefold init r --limit 20
```

### Bugs, worst first
**1. After a killed step, a job's write to the top folder destroys the result at home.** Kill `balance r` as soon as `r/.prefold/confirmed-1` exists (`held` in test/real_disk.py can do that). `find r run-49` gives `r/@run-4@/run-49`. Then:

```sh
echo rerun > r/run-49; prefold cat r run-49; prefold balance r; grep -r 'result 49' r
```

- Right: `cat` prints `result 49`, and `balance` sets the job's file aside, as happens without the kill. Rule 11 in NOTES.md says that a waiting file never replaces a result at home. Even the exception there says that "the version before it is set aside".
- Seen: `cat` prints `rerun`. Nothing is set aside, there's no message, and `result 49` is nowhere on the disk. It's the same if a rejoin is killed just after it has made `r/run-49`, before its record changes.
- SPEC.md asks for links, so the owner may have to accept this. No document warns of it today.

**2. `cat` reads its own output, and doubles the data without a word.** After `balance r`:

```sh
prefold list r 'run-*' | prefold cat r --stdin > r/run-all; wc -l r/run-all
```

- Right: 40 lines, each result once, or an error. GNU `cat` leaves such a file out, and says "input file is output file".
- Seen: 80 lines and exit code 0. It's so whether the output file is at home or waiting (`r/run-4x`), and with 2 MB of results too. If the file is new, some runs give 40 lines. It also happens every time with `prefold cat r run-10 out > r/out`.

**3. `init` and `balance` accept one of prefold's own folders, and the results in it go missing.** After `balance r`, as someone might who finds one subfolder too large:

```sh
prefold init r/@run-1@ --limit 4; prefold balance r/@run-1@; prefold list r | wc -l
```

- Right: a refusal, or 40 names. By rule 1, a file that exists is found.
- Seen: both commands succeed, and `list` gives 30 names with exit code 0. `cat` and `remove` say "no such result" for the other ten, and `add` accepts a second `run-10`. Only the next `balance r` complains. The same two commands on `r/.prefold` with `--limit 3` leave `r` with "no routing record".

**4. `list` takes minutes with one pattern for each of many jobs.** A balanced folder with a limit of 1000 has 100,000 jobs' files, five each, named like `simulation-job-000123.out`. Then:

```sh
set -f; prefold list big $(seq -f 'simulation-job-%06g.*' 0 49999)
```

- Right: a few seconds. The same patterns through `xargs -n 500` took 3.9 s, and listing everything took under 1 s. README.md says that a pattern that begins with plain bytes is quick.
- Seen: 137 s. For 5,000, 10,000 and 20,000 patterns it took 1.2, 4.4 and 17 s. With names like `job-000123.out`, 50,000 took 46 s.

### For the owner to decide
README.md or NOTES.md names each of these gaps. I tried them, and each could hurt a user.
- **May a job's file win over a result while a split is unconfirmed?** Kill a split just after its record changes, and `mv` a new file to `r/run-49`. Lookups had given the result at home, and now give the job's file. `balance` or `remove` sets the *result* aside. NOTES.md allows that, but rule 11 and the ticket say "never", and README.md's table gives no exception.
- **Should `add` take a deleted file's last link?** In bug 1's state, `rm $(prefold find r run-49)`, and then `prefold add r r/run-4*` to move jobs' files home. The deleted `run-49` is back, with exit code 0 and no message, against rule 3.
- **Should lookups say when they may be missing a waiting file?** After a rejoin is killed before its record changes, `list` leaves out a job's new `r/run-200` with exit code 0, `remove` says "no such result", and the next `balance` sets it aside. That goes for all that jobs write under those prefixes until then. So it is for a job that writes a deleted name again after a killed split.
- **Is it all right that a log is cut in two if a job appends to it by name?** After `echo one >> r/run-1.log`, `balance` and `echo two >> r/run-1.log`, `cat` prints only `one`, with exit code 0. The next `balance` sets the rest aside. If the result is first deleted by hand, `cat` gives the later part as the whole log.
- **Should `balance` warn of what it does to the owner's other entries?** A link `latest -> run-49` is left dangling. A folder `@old@` that's made after `init` is emptied into the results and removed, with no message about it.

### What else I tried, and found sound
- About 500 random stories on a real disk, some with NFS's refusal of renames. They held or killed `balance` at random points among jobs' writes, deletions and replacements by hand, `add`, `remove` and new limits. At each point `find`, `cat`, `list` and the published rule agreed, no deleted file came back, no version was lost, and a waiting file was missed only at the times that README.md lists. Jobs there wrote only to names that were free in the top folder.
- Two balancers, a job, `remove` and two readers at once, for 10,000 listings. No result was missed. Jobs' files were missed only in the run that rejoined into the top folder.
- Names with invalid UTF-8, line breaks and backslashes, and 3,810 that share prefixes of up to 253 bytes under a limit of 3. Pipes, sockets, links and folders named like results. A folder reached by a link, one copied in mid-step, and one inside an ordinary subfolder of another.
- A record cut short or deleted, a home that's missing or is a link, a full output, `--null` on one end of a pipe, a growing log, `add` from another disk, `add` of 10,000 files, and 100,000 waiting files.

Not tried: other users' permissions, power cuts, and real NFS or Lustre.
