# prefold

Spreads a huge flat folder into prefix subfolders, so that no folder has more entries than a limit. Every file can be found by one rule the whole time, and it's safe to kill at any point. It needs Linux with /proc, and a file system with hard links.

Build it with `stet build`, and copy tmp/main to your PATH as `prefold`.

```sh
mkdir results && (cd results && seq -f 'run-%04g.csv' 0 2999 | xargs touch)
prefold measure results --limit 500  # how the names are distributed; changes nothing
prefold init results --limit 500     # run it again to change the limit
prefold balance results              # splits and rejoins; run it again to resume
prefold find results run-1234.csv    # results/@run-1@/@2@/run-1234.csv
echo 42 > run-3000.csv
prefold add results run-3000.csv     # moves it in, between two steps
prefold cat results run-3000.csv     # 42
prefold remove results run-3000.csv
```

`balance --steps N` stops after N steps, and `--batch N` sets about how many files a step moves. Run `balance` now and then, since new results can crowd a folder again. The exit code is 0 for success, 1 if a name is missing, `add` refuses a file or a pattern matches nothing, 2 for an error, and 3 if `--steps` ran out.

`measure`'s forecast includes waiting files (see below), and "files to move" counts each file that would end in another folder than it's in now. `init` and `balance` refuse a folder that has a reserved name (`.prefold` or `@…@`) or lies inside a `.prefold`, whatever path leads to it.

On a local ext4 disk, two million files took 48 s and 250 MB of memory, and a lookup then took 2 ms.

## Files that jobs write
Jobs can write straight into the top folder. A regular file there is *waiting* if its home is a subfolder and its name isn't reserved (`.prefold` or `@…@`). The next `balance` moves it home, and so does `add` if it's given that file.

| | If its home has no result of that name | If it has one |
|-|-|-|
| `find`, `cat`, `list` | give the waiting file, even as it's moved home | give that result |
| `remove` | deletes the waiting file | deletes that result, and sets the waiting file aside |
| `add` | refuses another file of that name | refuses the name |

A waiting file never hides or replaces a result, with one exception: while a step is unfinished, a job that writes a result's name in the top folder can replace that result, or overwrite it with no copy kept.

A deleted file must never come back, so lookups still miss a waiting file while it can't be told from one's last link. That's so at three times:
- A step is rejoining its home into the top folder, and hasn't changed the record yet.
- A step has changed the record but hasn't ended, and was moving a result of that name out of the top folder. If the step left no list, as older versions of prefold did, that goes for every name whose home it moved out of there.
- On a disk like NFS, `balance` or `add` is passing that one file through `.prefold/moving/`.

If that run is killed, the file stays missing, and is set aside when the run is cleared up. Until then `add` refuses it, as it does any file in the top folder or a prefix folder that an unfinished step may have left there. It names the file, goes on with the others and exits with 1. Run `balance`, and then add it from `.prefold/set-aside/` if it was a job's.

## Who has access
prefold's folders get the top folder's mode, ACL and default ACL, and its owner and group. Its records and locks can be read by those who can list the top folder, and written by those who can change it. In a sticky folder, only its owner can write a record. Results keep their own permissions.

**After you change the top folder's access, run `init` again.** It brings prefold's folders and files into line, as far as you may change them. `balance` does that too, but only for those that may give more than the top folder does.

A user can't always pass on the same access:
- Only root can give a folder away, so whoever makes one owns it. That user can always change its mode, and delete from it even if it's sticky. Only that user or root can bring it into line, and until one of them runs `init` it keeps its old access, also for files that are moved into it. So let the top folder's owner or root run `balance`.
- An owner or a group that can't be kept gets an ACL entry by name. If it's the group, a few people may get less: where the ACL names that group as well, or gives some group less than everyone else.
- On a disk without ACLs, the mode is narrowed instead, so that nobody gains. The top folder's owner or group may then be shut out.
- Only POSIX ACLs are passed on. On a disk with another kind, such as NFSv4's, prefold sees only the mode, and can't promise the same access or less.

## Listing by pattern
Once a folder is balanced, the shell's patterns no longer reach its files, and a search of the tree can show a file twice, or one that was deleted. Use `list`, and quote the patterns:

```sh
prefold list results 'run-12*' '*.err'                                       # list
prefold list results 'run-12*' | wc -l                                       # count
prefold list results 'run-12*' | prefold cat results --stdin                 # read
prefold list results '*.err' --null | prefold remove results --stdin --null  # delete
```

`list DIR [PATTERN...]` prints the names that `find` would find and that match any pattern, or all of them if there's none. Each comes once, in byte order. It takes no lock, writes nothing and doesn't wait for balancing. It reads only the folders that could hold a match and those above them, so a pattern that begins with plain bytes is quick. Of two million files, listing all took 1 s and 160 MB, and listing a hundred by their prefix took 20 ms.

A pattern matches the whole name, by bytes, and a leading dot isn't special. Put `--` before one that begins with a dash.

| This | Matches |
|-|-|
| `*` | any run of bytes, even none |
| `?` | one byte |
| `[0-4x]` | one of those bytes. A `-` that's first or last is plain |
| `[!0-4x]` or `[^0-4x]` | any other byte |
| `\*` | the byte after the backslash, also in brackets |

- A pattern is bad if it's empty, has a slash, has an empty or unclosed bracket or a backward range, or ends in a lone backslash. Then nothing is listed, and the exit code is 2. So it is if a folder that's needed can't be read.
- A pattern that matches no result is named on standard error. The rest are listed, and the exit code is 1.
- A name that has a line break is left out, with a message and exit code 2, unless you give `--null`.

`--stdin` makes `find`, `cat` and `remove` read exact names from standard input, one on each line, in place of arguments. All the input is read and checked first. A name is bad if it's empty, `.` or `..`, is over 255 bytes, has a slash or a zero byte, or has no ending, since it may have been cut short. Then nothing is printed or removed, the error gives the name's position, and the exit code is 2. Empty input does nothing, so use `set -o pipefail` to notice a `list` that failed or was killed.

`cat` leaves out a file that is its own standard output, as in `prefold list results | prefold cat results --stdin > results/all`. It names that file, prints the rest and exits with 2.

`--null` puts a zero byte in place of the line break, in what `list` and `find` print and what `--stdin` reads. Give it to both ends of a pipe, or to neither.

## The lookup rule
The routing record is `.prefold/routes`, in the top folder. Among its lines are some like these:

    route run-1 run-1 @run-1@
    route run-12 run-12 @run-1@/@2@

Each is `route FIRST LAST FOLDER`. FIRST and LAST are percent-encoded, and differ only if the limit is too low for a subfolder per byte. A line covers a name whose first bytes, as many as FIRST has, are from FIRST to LAST.

1. Read the record, whose second line is `generation G`. The file's *path* is in the FOLDER of the last `route` line that covers its name, or in the top folder if none does.
2. If `.prefold/routes.previous` exists, a step is unfinished. Sync the folder `.prefold`, so that a power cut can't bring that older record back. Work out the file's *old path* from it, in the same way.
3. If the two paths differ, see which regular file each has, if any, following no symbolic link. After that, read the step's marker, `.prefold/unconfirmed-G`, whose lines are `INODE NAME`, with NAME percent-encoded. If there's a marker, use the old path in place of the path in two cases:
   - The file was deleted: the old path has no file, and the marker has a line with the name, or is empty.
   - The file was replaced: the two paths have different files, and the marker has a line with the name and the inode of the one at the path.
4. Look there. Only a regular file counts. If you used the old path and the marker has gone by then, look at the path instead.
5. If there's no file, the path isn't in the top folder and the name isn't reserved, a file may be waiting. Read the step's *list*: `.prefold/unconfirmed-G`, or if that's missing, `.prefold/confirmed-G`. Then look in the top folder, unless one of these records exists and puts the name there:
   - `.prefold/routes.next`
   - `.prefold/routes.previous`, if the list is missing, is empty or has a line with the name

   Either way, do steps 2 to 4 again, since the file may have just been moved home. What they find comes before what's in the top folder.
6. Read the record again, and start over if it has changed.

`find` and `cat` follow this rule, and it needs no lock. `lookup` in test/real_disk.py is the rule in Python. A later step can move the file, so use `cat`, or open it as you look, and don't keep the path.

## How a step works
A step lists the tree and writes the next record as `routes.next`. It links the files into their new places, and renames that record over `routes`. It then *confirms* the step: it looks at each old name again, does to the new name what a user has done there, and renames its marker from `unconfirmed-GENERATION` to `confirmed-GENERATION`. It removes the old names last. Until they're gone, the old record is kept as `routes.previous`. There's no journal: the next run sees from these files how far the step got, and from the links which names are left over. The marker lists the inode and the name of each link until the step ends, only to tell those links from files that a user or a job has put there.

A file counts, so that every lookup finds it, if it was there at the first `init`, once `add` has accepted it, or once a step has taken it in from the top folder and ended. Jobs can keep writing into the top folder, and the next step that begins takes their files in. Until then they're waiting, and lookups find them except at the three times above. No name is exempt, and a file may be read or moved while it's being written, so **jobs should write scratch files elsewhere**, such as an `x.tmp` that they'll rename.

A job's file is taken in after a kill too. It's set aside if its name is taken, or if a kill has left it unclear whether it's a deleted file. That's so of:
- one with a name that the interrupted step was moving
- one under a rejoin that was killed before its record changed
- one under a step that left no list, as older versions of prefold did
- on a disk like NFS, the one file that `balance` or `add` was just moving to its home, unless it's found there

Such a disk refuses a rename that mustn't replace. So there a job's file is first renamed into `.prefold/moving/`, and is linked to its home from there.

You can also `rm` the path that a lookup gives, or rename a new version over it, even while a step is running or interrupted. But that path is only the file's own until the record changes, or a waiting file is moved home. To rule out a change between the lookup and the `rm`, use `remove`, or do both under `flock results/.prefold/lock`. NOTES.md has the fine points.

A file that prefold can neither keep nor safely delete goes to `.prefold/set-aside/`, with a message. No lookup finds it there. Delete it, or `add` it.

## Known limits
- While a step is unfinished, a job that writes a result's name in the top folder can replace that result, or overwrite it with no copy kept.
- Once a step has changed the record, `rm` of a file's old name may not delete it.
- Lookups don't say when they may be missing a waiting file.
- A log that a job appends to by name is cut in two when it's moved home, and the later part is set aside. A job's scratch file is taken in even while it's open.
- Balancing leaves a symbolic link to a result dangling, and empties and removes a folder named `@…@` that was made after `init`, with no warning.
- A stray folder inside a prefix folder stops `measure` and `balance` until it's moved.
- In a sticky folder, `balance` can begin a split that it may not finish, if the files are another user's.
- If a link to the folder is pointed elsewhere while `add` waits for its turn, the file may be missing until the next `balance`.
- From another disk, `add` fills in a sparse file and drops extended attributes. If it's killed, its partial copy can stay in `.prefold` until the next such `add`.
- A step that regroups subfolders can move every file, whatever `--batch` says.
- `balance`'s count of files set aside leaves out those that were deleted as they moved.
- `list` takes minutes with tens of thousands of patterns. Pass them a few hundred at a time.

## What's proved, and what's tested
The proofs cover prefold's decisions, the calls that it makes, and their order. What the disk then holds is only tested, so no proof says that a file is never lost or stays deleted. Joining a folder and a name into a path is only tested too, and so is reading and writing the records and markers.

Proved about balancing:
- A name's home is the folder that step 1 of the lookup rule gives.
- Before the record changes, each file that has to move has been linked into its new home or seen to be gone, and the new homes have been synced. That the step knows of every file is only tested.
- Before a step deletes any old name, it looks again at the old name of each file that it linked, and marks itself confirmed.
- In that look, a file counts as deleted just when its old name is missing, the step is still unconfirmed, and the marker doesn't show that the name wasn't moving. Its new name is then set aside. A file at a new name is replaced only if the marker lists it. The rest of a replacement is only tested, and so is finding the files to look at after a kill.
- A step deletes an old name only just after it has seen the same file under the new one. Another program can still change either name in between.
- After a kill, a table decides what becomes of each misplaced name. It never takes in one that the step may have left, and never gives a file a name that's taken. It deletes only a second link, or a name in a folder that the step abandoned. Telling which case a name is in, and doing what the table says, are only tested.
- A file that goes by `.prefold/moving/` gets its home only after it has left its old folder, and that has been synced. Telling which disks need that is only tested.

Proved about lookups:
- `find`, `cat` and `list` take no lock, and only read and sync, as they search for names.
- `find` and `cat` answer only if the record hasn't changed since they began that look.
- They give the file that steps 2 to 4 of the lookup rule find, if there is one, ahead of a waiting file. They follow those steps again after trying the top folder. That the steps lead to the right file is only tested. While a step is unfinished, a job's file with a result's name can still replace that result.
- They take a file for a waiting one only if its name isn't reserved and recovery, given the same records and marker, would also take it for a job's. That they do find a waiting file is only tested.

Proved about patterns and pipes:
- A pattern matches just the names that "Listing by pattern" says. Parsing its text is only tested.
- Every name that `list` gathers matches a pattern, and they're in byte order with no repeats.
- The folders that `list` picks from a record include the home of every name that matches. If the record changes, the moves that it works out include every name's. That it then gives every match, waiting files included, and no deleted file, is only tested.
- `--stdin` accepts input only if all of it is legal names, each with its ending. So if `list`'s output is cut anywhere, reading it with the same ending gives no name that `list` didn't mean. That good input is accepted, and that the commands pass these names along, are only tested.
- `remove` never waits for input once it has asked for the lock.

Proved about access:
- The ACL that's worked out for another owner or group gives nobody but that owner a right that the top folder's doesn't. If only the owner differs, nobody else loses one. Narrowing it to a mode gives nobody more.
- The ACL that's worked out for a record or a lock lets just those read it who can list a folder with that ACL, and lets only those write it who can change one. All this goes by a model of Linux's rule. Reading and setting ACLs, and which entries get one, are only tested.

Checked on every run:
- `balance` says "balanced" only after a listing in which no folder is over the limit.
- The routes of each record and plan are nested and in order, which the proof of the lookup rule relies on.

Only tested:
- That the planner reaches the limit and then stops, and keeps a result out of the top folder while another entry there has its name. It gets awkward names, and generated ones of any bytes.
- That files stay findable, are never lost and stay deleted. A simulated disk has kills, power cuts and errors, and other commands run in the middle of a step. A file is deleted or replaced just before the record changes, and the step is killed at each later point. Files have past and future dates, and a job's scratch file comes and goes at each point. Generated stories mix those with jobs that write into the top folder. A real disk has repeated kills, with deletions and a reader beside them. slow/millions.sh does that with two million files.
- That a job's file with a new name is taken in after a kill. Each kind of step is killed at each point, and is followed by an `add`, a `remove` or a power cut. The run that resumes a split or a rejoin is killed at each point too.
- That `find`, `cat` and `list` agree about a waiting file, and never take a deleted file's link for one. They run at each point of its move home and of each kind of step, and balancing runs at each point of them. On a real disk the lookup rule does too, and `list` reads the same folders with waiting files as without.
- What `add` and `remove` do with a waiting file. They're compared with a plain map in the generated stories, and `remove` gets kills, power cuts and errors.
- That a script that follows the lookup rule gives what `find` gives. They're compared on a real disk at each point of a split, a rejoin and their recovery, with a file deleted or replaced at each point, and after a kill at each point once the record is about to change.
- That a job's file is taken in or set aside, stays deleted and overwrites nothing, whatever kind of rename the disk has. A real disk is made to refuse each kind, and `balance` and `add` are killed at each point.
- That `list` gives each result once, and none that was deleted before it began. It's compared with a plain map in the generated stories, and runs at each point of each kind of step and after a kill there. Balancing runs at each point of it too. On a real disk, steps run between its reads of a folder, it ends beside balancing that never does, and the folders that it reads are counted.
- That `list` agrees with regular expressions on random patterns, that a pipe into `remove` deletes only matches, even if `list` is killed in the middle of a name, and that `--stdin` takes a million names.
- That prefold's folders and files give the top folder's access, and never more. On a real disk, owners, groups, ACLs and umasks are drawn and then changed, with and without root's capabilities, and some runs are checked at each point. A simulated disk has no ACLs.
- That `add` refuses a deleted file's last link, when it's given the whole tree after a kill at each point of each kind of step.
- That `init` and `balance` refuse each of prefold's folders by several paths, that `cat` leaves out its output wherever that is or moves, and that `measure`'s forecast is what `balance` then does, on drawn folders.
- That `add` keeps a file's contents and permissions from any disk, and that a group can still use the folder after a kill.

Not tested: two real users at once, and real NFS, Lustre and other network file systems. There the lock needs `flock` to work across machines, and a lookup needs a client that doesn't cache a stale record. `list` needs a disk that reports each name that stays in a folder while it's read, even if a new version is renamed over it, as ext4 does. Linux usually refuses to link a file that you neither own nor may write, so run `balance` as a user who can. Otherwise it stops, and names the file.
