# prefold

A folder with millions of files is slow to list and to use. prefold spreads such a folder into subfolders by the beginnings of the files' names, so that no folder has more entries than a limit that you choose. You can find every file by its name the whole time, jobs can keep writing new ones, and it's safe to kill prefold at any point. The order of its work is proved, and what the disk then holds is tested, as [the last section](#whats-proved-and-whats-tested) explains.

It needs Linux with /proc, and a file system with hard links. Build it with `stet build`, and copy tmp/main to your PATH as `prefold`.

## Balancing a folder
This example makes a folder of 3,000 files, and spreads them out so that no folder has more than 500 entries.

```sh
mkdir results && (cd results && seq -f 'run-%04g.csv' 0 2999 | xargs touch)
prefold measure results --limit 500  # shows what balancing would do, and changes nothing
prefold init results --limit 500     # sets the limit; run it again to change that
prefold balance results              # moves the files
prefold find results run-1234.csv    # prints results/@run-1@/@2@/run-1234.csv
echo 42 > run-3000.csv
prefold add results run-3000.csv     # moves a new file in
prefold cat results run-3000.csv     # prints 42
prefold remove results run-3000.csv  # deletes it
```

The rest of this page uses these words:
- The *top folder* is the one that you give to prefold, and the files that it looks after there are *results*.
- A *prefix folder*, such as `@run-1@`, holds the results whose names begin in one way.
- A result's *home* is the folder where its name belongs. That's a prefix folder, or else the top one.
- The *record* is the file `.prefold/routes` in the top folder. It says which names have which home.
- A *step* is one round of balancing. It *splits* crowded folders, *rejoins* thin ones to their parents, and changes the record once. It's *unfinished* while it runs, and after a kill until the next `balance`.
- A *lookup* finds a result by its name, as `find`, `cat` and `list` do.
- A file that prefold can neither keep nor safely delete is *set aside* in `.prefold/set-aside/`, with a message. No lookup finds it there, so delete it or `add` it.
- The names `.prefold` and `@…@`, with only letters, digits and `-._%~+` in between, are *reserved*. `init` and `balance` refuse a folder that has one or lies inside a `.prefold`, whatever path leads to it.

Run `balance` again to resume it, and now and then as new results crowd the folders. `--steps N` stops it after N steps, and `--batch N` sets about how many files a step moves. On a local ext4 disk, two million files took 48 s and 250 MB of memory, and a lookup then took 2 ms.

A later step can move a result, so don't keep the path that `find` prints. You can `rm` that path, or rename a new version over it, even while a step is unfinished. To be sure that the file doesn't move in between, use `remove`, or do both under `flock results/.prefold/lock`.

The exit code is 0 for success, 2 for an error and 3 if `--steps` ran out. It's 1 if a name is missing, a pattern matches nothing, or `add` refuses a file, which it names before it goes on with the others.

## Listing by pattern
Once a folder is balanced, the shell's patterns no longer reach its files, and a search of the tree can show a file twice, or one that was deleted. Use `list`, and quote the patterns:

```sh
prefold list results 'run-123*' '*999.csv'                                      # list
prefold list results 'run-12*' | wc -l                                          # count
prefold list results 'run-12*' | prefold cat results --stdin                    # read
prefold list results '*999.csv' --null | prefold remove results --stdin --null  # delete
```

`list` prints the names that `find` would find and that match any pattern, or all of them if there's none. Each comes once, in byte order. It writes nothing and doesn't wait for balancing. It reads only the folders that could hold a match and those above them, so a pattern that begins with plain bytes is quick. Of two million files, listing all took 1 s and 160 MB, and listing a hundred by their prefix took 20 ms.

A pattern matches the whole name, by bytes, and a leading dot isn't special. Put `--` before one that begins with a dash.

| This | Matches |
|-|-|
| `*` | any run of bytes, even none |
| `?` | one byte |
| `[0-4x]` | one of those bytes. A `-` that's first or last is plain |
| `[!0-4x]` or `[^0-4x]` | any other byte |
| `\*` | the byte after the backslash, also in brackets |

- A pattern is bad if it's empty, has a slash, has an empty or unclosed bracket or a backward range, or ends in a lone backslash. Then nothing is listed, and the exit code is 2. So it is if a folder that's needed can't be read.
- A pattern that matches no result is named on standard error. The rest are listed, and the exit code is 1.
- A name that has a line break is left out, with a message and exit code 2, unless you give `--null`.

`--stdin` makes `find`, `cat` and `remove` read exact names from standard input, one on each line, in place of arguments. They check all the input first, and do nothing but exit with 2 if a name is bad. A name is bad if it's empty, `.` or `..`, is over 255 bytes, has a slash or a zero byte, or has no ending, since it may have been cut short. Empty input does nothing, so use `set -o pipefail` to notice a `list` that failed.

`--null` puts a zero byte in place of the line break, in what `list` and `find` print and what `--stdin` reads. Give it to both ends of a pipe, or to neither.

`cat` leaves out a file that is its own standard output. It names that file, prints the rest and exits with 2.

## Files that jobs write
Jobs can write straight into the top folder. A regular file there is *waiting* if its home is a prefix folder and its name isn't reserved. Lookups can find it before it's complete, whatever it's called, so **jobs should write scratch files elsewhere**.

| | If its home has no result of that name | If it has one |
|-|-|-|
| `find`, `cat`, `list` | give the waiting file | give that result |
| `balance` | moves it home in the next step that begins | sets it aside |
| `measure` | counts it in the forecast, as a file to move | leaves it out of the forecast |
| `add` | moves it home, and refuses another file of that name | refuses the name |
| `remove` | deletes it | deletes that result, and sets the waiting file aside |

A deleted file must never come back, so lookups miss a waiting file while it can't be told from a link that a step made to a deleted one. That's so at three times:
- A step is rejoining its home into the top folder, and hasn't changed the record yet.
- A step has changed the record but hasn't ended, and was moving a result of that name out of the top folder. If the step left no list of its links, as older versions of prefold did, that goes for every name whose home it moved out of there.
- On a disk like NFS, which has no rename that refuses to replace, `balance` or `add` is passing that one file through `.prefold/moving/` and hasn't linked it to its home yet.

If the run is killed at such a time, the file stays missing, and is set aside when the run is cleared up. Until then `add` refuses it, as it does any file that an unfinished step may have left. Run `balance`, and then add the file from where it was set aside.

## Who has access
prefold's folders get the top folder's mode, ACL, default ACL, owner and group. Its records and locks can be read by those who can list the top folder, and written by those who can change it. In a sticky folder, only its owner can write a record. Results keep their own permissions.

**After you change the top folder's access, run `init` again.** It brings prefold's folders and files into line, as far as you may change them. `balance` does that too, but only for those that may give more than the top folder does.

A user can't always pass on the same access:
- Only root can give a folder away, so whoever makes one owns it. That user can always change its mode, and delete from it even if it's sticky. Only that user or root can bring it into line, and until one of them runs `init` it keeps its old access, and `balance` carries on moving files into it. So let the top folder's owner or root run `balance`.
- An owner or a group that can't be kept gets an ACL entry by name. If it's the group, a few people may get less: where the ACL names that group as well, or gives some group less than everyone else.
- On a disk without ACLs, the mode is narrowed instead, so that nobody gains. The top folder's owner or group may then be shut out.
- Only POSIX ACLs are passed on. On a disk with another kind, such as NFSv4's, prefold sees only the mode, and can't promise the same access or less.

## How a step works
1. The step lists the tree, and writes the next record as `routes.next`.
2. It links the files into their new homes, and lists those links in a *marker*, to tell them from files that a user or a job puts there.
3. It keeps the old record as `routes.previous`, and renames the next one over `routes`.
4. It *confirms* itself: it looks at each old name again, does to the new name what a user has done there, and renames the marker from `unconfirmed-…` to `confirmed-…`.
5. It removes the old names, and then the old record and the marker.

There's no journal. After a kill, the next run sees from these files how far the step got, and from the links which names are left over.

## The lookup rule
`find` and `cat` follow this rule, and a script can follow it too. It needs no lock. [examples/lookup_rule.py](examples/lookup_rule.py) is the rule in Python. Among the record's lines are some like these:

    route run-1 run-1 @run-1@
    route run-12 run-12 @run-1@/@2@

Each is `route FIRST LAST FOLDER`. FIRST and LAST are percent-encoded, and differ only if the limit is too low for a subfolder per byte. A line covers a name whose first bytes, as many as FIRST has, are from FIRST to LAST.

1. Read the record, whose second line is `generation G`. The file's *path* is in the FOLDER of the last `route` line that covers its name, or in the top folder if none does.
2. If `.prefold/routes.previous` exists, a step is unfinished. Sync the folder `.prefold`, so that a power cut can't bring that older record back. Work out the file's *old path* from it, in the same way.
3. If the two paths differ, see which regular file each has, if any, following no symbolic link. After that, read the step's marker, `.prefold/unconfirmed-G`, whose lines are `INODE NAME`, with NAME percent-encoded. If there's a marker, use the old path in place of the path in two cases:
   - The file was deleted: the old path has no file, and the marker has a line with the name, or is empty.
   - The file was replaced: the two paths have different files, and the marker has a line with the name and the inode of the one at the path.
4. Look there. Only a regular file counts. If you used the old path and the marker has gone by then, look at the path instead.
5. If there's no file, the path isn't in the top folder and the name isn't reserved, a file may be waiting. Read the step's *list*: `.prefold/unconfirmed-G`, or if that's missing, `.prefold/confirmed-G`. Then look in the top folder, unless one of these records exists and puts the name there:
   - `.prefold/routes.next`
   - `.prefold/routes.previous`, if the list is missing, is empty or has a line with the name

   Either way, do steps 2 to 4 again, since the file may have just been moved home. What they find comes before what's in the top folder.
6. Read the record again, and start over if it has changed.

## Known limits
- While a step is unfinished, a job that writes a result's name in the top folder can replace that result, or overwrite it with no copy kept.
- Once a step has changed the record, `rm` of a file's old name may not delete it.
- Lookups don't say when they may be missing a waiting file.
- A log that a job appends to by name is cut in two when it's moved home, and the later part is set aside. A job's scratch file is taken in even while it's open.
- Balancing leaves a symbolic link to a result dangling, and empties and removes a folder named `@…@` that was made after `init`, with no warning.
- Anything but a result or a prefix folder inside a prefix folder stops `measure` and `balance` until it's moved out.
- Linux usually refuses to link a file that you neither own nor may write. `balance` then names the file and stops with exit code 2, so run it as a user who can.
- In a sticky folder, `balance` can begin a split that it may not finish, if the files are another user's.
- If a link to the folder is pointed elsewhere while `add` waits for its turn, the file may be missing until the next `balance`.
- From another disk, `add` fills in a sparse file and drops extended attributes. If it's killed, its partial copy can stay in `.prefold` until the next such `add`.
- A step that regroups subfolders can move every file, whatever `--batch` says.
- `balance`'s count of files set aside leaves out those that were deleted as they moved.
- `list` takes minutes with tens of thousands of patterns. Pass them a few hundred at a time.

## What's proved, and what's tested
The proofs cover prefold's decisions, the calls that it makes, and their order. What the disk then holds is only tested, so no proof says that a file is never lost or stays deleted. Joining a folder and a name into a path is only tested too, and so is reading and writing the records and markers.

Proved about balancing:
- A name's home is the folder that step 1 of the lookup rule gives.
- Before the record changes, each file that has to move has been linked into its new home or seen to be gone, and the new homes have been synced. That the step knows of every file is only tested.
- Before a step deletes any old name, it looks again at the old name of each file that it linked, and marks itself confirmed.
- In that look, a file counts as deleted just when its old name is missing, the step is still unconfirmed, and the marker doesn't show that the name wasn't moving. Its new name is then set aside. A file at a new name is replaced only if the marker lists it. The rest of a replacement is only tested, and so is finding the files to look at after a kill.
- A step deletes an old name only just after it has seen the same file under the new one. Another program can still change either name in between.
- After a kill, a table decides what becomes of each misplaced name. It never takes in one that the step may have left, and never gives a file a name that's taken. It deletes only a second link, or a name in a folder that the step abandoned. Telling which case a name is in, and doing what the table says, are only tested.
- A file that goes by `.prefold/moving/` gets its home only after it has left its old folder, and that has been synced. Telling which disks need that is only tested.

Proved about lookups:
- `find`, `cat` and `list` take no lock, and only read and sync, as they search for names.
- `find` and `cat` answer only if the record hasn't changed since they began that look.
- They give the file that steps 2 to 4 of the lookup rule find, if there is one, ahead of a waiting file. They follow those steps again after trying the top folder. That the steps lead to the right file is only tested.
- They take a file for a waiting one only if its name isn't reserved and recovery, given the same records and marker, would also take it for a job's. That they do find a waiting file, and keep what they have read of those files up to date, is only tested.

Proved about patterns and pipes:
- A pattern matches just the names that "Listing by pattern" says. Parsing its text is only tested.
- Every name that `list` gathers matches a pattern, and they're in byte order with no repeats.
- The folders that `list` picks from a record include the home of every name that matches. If the record changes, the moves that it works out include every name's. That it then gives every match, waiting files included, and no deleted file, is only tested.
- `--stdin` accepts input only if all of it is legal names, each with its ending. So if `list`'s output is cut anywhere, reading it with the same ending gives no name that `list` didn't mean. That good input is accepted, and that the commands pass these names along, are only tested.
- `remove` never waits for input once it has asked for the lock.

Proved about access:
- The ACL that's worked out for another owner or group gives nobody but that owner a right that the top folder's doesn't. If only the owner differs, nobody else loses one. Narrowing it to a mode gives nobody more.
- The ACL that's worked out for a record or a lock lets just those read it who can list a folder with that ACL, and lets only those write it who can change one. All this goes by a model of Linux's rule. Reading and setting ACLs, and which entries get one, are only tested.

Checked on every run:
- `balance` says "balanced" only after a listing in which no folder is over the limit.
- The routes of each record and plan are nested and in order, which the proof of the lookup rule relies on.

Only tested, on a real disk or on a simulated one with kills, power cuts and errors:
- Files stay findable, are never lost and stay deleted, whatever runs at the same time and wherever a run is killed.
- Balancing reaches the limit and then stops, and `measure` forecasts what it does.
- A job's file is found, taken in or set aside as this page says, whatever kind of rename the disk has.
- `find`, `cat`, `list` and the lookup rule in Python agree.
- `list` gives each match once, and none that was deleted before it began. A pipe into `remove` deletes only matches, even if `list` is killed.
- `add` keeps a file's contents and permissions, and refuses a deleted file's last link.
- prefold's folders and files give the top folder's access, and never more.
- `init` and `balance` refuse prefold's own folders, and `cat` leaves out its own output.

Two real users at once aren't tested, and nor are real NFS, Lustre and other network file systems. There the lock needs `flock` to work across machines, and a lookup needs a client that doesn't cache a stale record. `list` needs a disk that reports each name that stays in a folder while it's read, even if a new version is renamed over it, as ext4 does.

The simulated tests are in src/scenes/, with a file for each command or rule. The scripts in test/ use a real disk, and slow/millions.sh runs two of them on two million files. NOTES.md has the rules that must always hold, and the fine points.
