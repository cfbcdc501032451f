# Reviews

## 2027-01-09, of f6c7395
Four bugs, each seen in the built program on ext4. Unless another folder is given, `r` begins like this:

```sh
mkdir r; for i in $(seq 10 49); do echo "result $i" > r/run-$i; done
prefold init r --limit 20
```

### Bugs, worst first
**1. After a killed step, a job's write to the top folder destroys the result at home.** Kill `balance r` as soon as `r/.prefold/confirmed-1` exists (`held` in test/real_disk.py can do that). `find r run-49` gives `r/@run-4@/run-49`. Then:

```sh
echo rerun > r/run-49; prefold cat r run-49; prefold balance r; grep -r 'result 49' r
```

- Right: `cat` prints `result 49`, and `balance` sets the job's file aside, as happens without the kill. Rule 11 in NOTES.md says that a waiting file never replaces a result at home. Even the exception there says that "the version before it is set aside".
- Seen: `cat` prints `rerun`. Nothing is set aside, there's no message, and `result 49` is nowhere on the disk. It's the same if a rejoin is killed just after it has made `r/run-49`, before its record changes.
- SPEC.md asks for links, so the owner may have to accept this. No document warns of it today.

**2. `cat` reads its own output, and doubles the data without a word.** After `balance r`:

```sh
prefold list r 'run-*' | prefold cat r --stdin > r/run-all; wc -l r/run-all
```

- Right: 40 lines, each result once, or an error. GNU `cat` leaves such a file out, and says "input file is output file".
- Seen: 80 lines and exit code 0. It's so whether the output file is at home or waiting (`r/run-4x`), and with 2 MB of results too. If the file is new, some runs give 40 lines. It also happens every time with `prefold cat r run-10 out > r/out`.

**3. `init` and `balance` accept one of prefold's own folders, and the results in it go missing.** After `balance r`, as someone might who finds one subfolder too large:

```sh
prefold init r/@run-1@ --limit 4; prefold balance r/@run-1@; prefold list r | wc -l
```

- Right: a refusal, or 40 names. By rule 1, a file that exists is found.
- Seen: both commands succeed, and `list` gives 30 names with exit code 0. `cat` and `remove` say "no such result" for the other ten, and `add` accepts a second `run-10`. Only the next `balance r` complains. The same two commands on `r/.prefold` with `--limit 3` leave `r` with "no routing record".

**4. `list` takes minutes with one pattern for each of many jobs.** A balanced folder with a limit of 1000 has 100,000 jobs' files, five each, named like `simulation-job-000123.out`. Then:

```sh
set -f; prefold list big $(seq -f 'simulation-job-%06g.*' 0 49999)
```

- Right: a few seconds. The same patterns through `xargs -n 500` took 3.9 s, and listing everything took under 1 s. README.md says that a pattern that begins with plain bytes is quick.
- Seen: 137 s. For 5,000, 10,000 and 20,000 patterns it took 1.2, 4.4 and 17 s. With names like `job-000123.out`, 50,000 took 46 s.

### For the owner to decide
README.md or NOTES.md names each of these gaps. I tried them, and each could hurt a user.
- **May a job's file win over a result while a split is unconfirmed?** Kill a split just after its record changes, and `mv` a new file to `r/run-49`. Lookups had given the result at home, and now give the job's file. `balance` or `remove` sets the *result* aside. NOTES.md allows that, but rule 11 and the ticket say "never", and README.md's table gives no exception.
- **Should `add` take a deleted file's last link?** In bug 1's state, `rm $(prefold find r run-49)`, and then `prefold add r r/run-4*` to move jobs' files home. The deleted `run-49` is back, with exit code 0 and no message, against rule 3.
- **Should lookups say when they may be missing a waiting file?** After a rejoin is killed before its record changes, `list` leaves out a job's new `r/run-200` with exit code 0, `remove` says "no such result", and the next `balance` sets it aside. That goes for all that jobs write under those prefixes until then. So it is for a job that writes a deleted name again after a killed split.
- **Is it all right that a log is cut in two if a job appends to it by name?** After `echo one >> r/run-1.log`, `balance` and `echo two >> r/run-1.log`, `cat` prints only `one`, with exit code 0. The next `balance` sets the rest aside. If the result is first deleted by hand, `cat` gives the later part as the whole log.
- **Should `balance` warn of what it does to the owner's other entries?** A link `latest -> run-49` is left dangling. A folder `@old@` that's made after `init` is emptied into the results and removed, with no message about it.

### What else I tried, and found sound
- About 500 random stories on a real disk, some with NFS's refusal of renames. They held or killed `balance` at random points among jobs' writes, deletions and replacements by hand, `add`, `remove` and new limits. At each point `find`, `cat`, `list` and the published rule agreed, no deleted file came back, no version was lost, and a waiting file was missed only at the times that README.md lists. Jobs there wrote only to names that were free in the top folder.
- Two balancers, a job, `remove` and two readers at once, for 10,000 listings. No result was missed. Jobs' files were missed only in the run that rejoined into the top folder.
- Names with invalid UTF-8, line breaks and backslashes, and 3,810 that share prefixes of up to 253 bytes under a limit of 3. Pipes, sockets, links and folders named like results. A folder reached by a link, one copied in mid-step, and one inside an ordinary subfolder of another.
- A record cut short or deleted, a home that's missing or is a link, a full output, `--null` on one end of a pipe, a growing log, `add` from another disk, `add` of 10,000 files, and 100,000 waiting files.

Not tried: other users' permissions, power cuts, and real NFS or Lustre.

## 2027-01-09, second review, of 943e5ae
The code hasn't changed since the review above, so its bugs stand. I looked where it didn't, and saw five more in the built program on ext4. `r` begins as it does there.

To try permissions, I gave the files to other users' ids, and ran commands without the capabilities that override a file's mode (`setpriv --bounding-set -all --inh-caps -all`).

### Bugs, worst first
**1. If the top folder has an ACL, a group that could only read can delete results and overwrite the record.** Before `init`, the owner lets one colleague write, as `chmod 750 r; setfacl -m u:colleague:rwx r` does. There's no default ACL. After `init` and `balance`, a member of the folder's group runs:

```sh
rm -f r/@run-1@/run-10; echo junk > r/.prefold/routes
```

- Right: both are denied, as `rm -f r/run-10` was before balancing. The owner never let that group write.
- Seen: both succeed. The result is gone for good, and `list` then says that the record is damaged. The new folders have mode 770, and the record 660. With a matching default ACL, the `rm` is denied.
- It also locks people out, against rule 1. A colleague whose only access was `u:colleague:r-x` could `cat r/run-10`. Afterward that colleague's `prefold cat r run-10` says "access is denied", and the file's new path is closed too.

**2. If the folder is replaced while `add` waits for its turn, the result is accepted, and no lookup finds it.** Here `flock` stands for a long step. After `balance r`:

```sh
cp -a r s; seq -f 's/run-15%g' 0 29 | xargs touch; prefold balance s
ln -s r current; echo new > run-155x
flock r/.prefold/lock sleep 2 & sleep 0.5
prefold add current run-155x & sleep 0.5; ln -sfn s current; wait
prefold find r run-155x; prefold find s run-155x
```

- Right: it's found in one of the two, or `add` fails and leaves it. By rule 1, a file counts once `add` has accepted it.
- Seen: `add` exits with 0, both lookups say "no such result", and `list s` leaves it out. It's in `s/@run-1@`, but its home is `s/@run-1@/@5@`. It's missing until the next `balance s`.

**3. `add` from another disk fills in a sparse file, and drops extended attributes.** Give `/dev/shm/run-1s` 2 GB by `truncate -s 2G`, and an attribute `user.checksum`. Then `prefold add r /dev/shm/run-1s`.

- Right: what `mv` gives between the same two disks, which is a file that takes no space and has its attribute. README.md says that `add` "moves it in".
- Seen: it takes 2 GB of the disk, the attribute is lost with the original, and there's no message.

**4. One step can move every file, whatever `--batch` says.** Each day's jobs have their own prefix:

```sh
mkdir days; prefold init days --limit 100
for d in $(seq 100 199); do seq -f "days/day$d-%03g" 120 | xargs touch; prefold balance days --batch 100; done
```

- Right: steps of about 100 files. README.md says that `--batch` "sets about how many files a step moves", and gives no exception. `add` and `remove` wait for a whole step, and a kill before the record changes undoes all of it.
- Seen: on day 198, "step 1: moved 11,880 files", which is all of them. With names like `2026-01-01-job000.out` it happened three times in a year, and the last step moved all 36,600.

**5. `measure` says that there's nothing to move when jobs' files have crowded the folder.** After `balance r`:

```sh
seq -f 'r/run-%g' 100 499 | xargs touch; prefold measure r; prefold balance r
```

- Right: a forecast that agrees with `balance`, which moves 440 files and leaves 44 subfolders. The ticket left `measure` unchanged, but this is the usual state between two runs of `balance`.
- Seen: "subfolders once balanced: 4", "files to move: 0", and 10 files for each prefix, where there are 110. It does count the 400 as "misplaced names".

### For the owner to decide
README.md or NOTES.md names or implies each of these gaps, and the review above doesn't list them. I tried each.
- **Should `rm` of an old name count during an interrupted split?** Kill a split once `confirmed-1` exists. `ls r` still shows `run-49`, so `rm r/run-49`. After `balance`, `cat` prints it, and there's no message. NOTES.md allows that, but SPEC.md says that such a file "never comes back".
- **Should a `chmod` of the top folder reach prefold's folders?** Balance at mode 775, `chmod 755 r`, and run `init` and `balance` again. The group can still delete results. From 700 to 755, the group still can't look any up.
- **Should `balance` leave a file that a job has open?** A job writes `r/run-1.tmp`, `balance` takes it in, and the job's `mv r/run-1.tmp r/run-1.csv` fails. The scratch file stays as a result.
- **Should `balance` check that it can finish a split in a sticky folder?** If another user owns the top folder (mode 1777) and the files (mode 666), even the user who ran `init` can't remove old names. The record changes, and then each `balance` fails, as does `remove` of such a file. That leaves the folder in the state of the first review's bug 1.
- **Should one stray folder stop all balancing?** After `mkdir r/@run-1@/plots`, as a tool might make beside a path from `find`, `measure` and `balance` fail until it's moved.

Two smaller things. A killed `add` from another disk leaves its partial copy hidden in `.prefold` (450 MB here), which `balance` doesn't clear, though the next such `add` does. And after an unconfirmed split, a `balance` that set 100,000 deleted files aside, each with its message, summed that up as "set 0 aside".

### What else I tried, and found sound
- 3,000 random stories for the planner, of 14 rounds each, with changing limits, small batches, runs that stop early, and the owner's folders named like results. There was no panic, endless run or crowded folder, and `list` was always right.
- An I/O error at each file call of `balance`, `list`, `cat`, `remove` and `add` (8,089 runs, by `strace`), in a split and a rejoin, fresh or killed at three points. No lookup gave a wrong answer without an error, no result was lost, and no deleted one came back.
- `measure` beside a rejoin, and `measure`, `list` and `balance` beside jobs that keep rewriting their files, on ext4 and tmpfs.
- A reader with no write access, a colleague's file that can't be linked, unreadable files and folders, closed standard streams, the largest `--limit` and `--batch`, a DIR with `..` after a link, and `add` of odd names and paths.
- 300,000 random names under a limit of 50, with 128 descriptors, and setting aside up to 100,000 files. No command took over 20 s.

Not tried: two real users at once, power cuts, a full disk, a disk that ignores case, and real NFS or Lustre.
