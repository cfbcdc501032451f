# prefold

Spreads a huge flat folder into prefix subfolders, so that no folder has more entries than a limit. Every file can be found by one rule the whole time, and it's safe to kill at any point. It needs Linux, and a file system with hard links.

Build it with `stet build`, and copy tmp/main to your PATH as `prefold`.

```sh
mkdir results && (cd results && seq -f 'run-%04g.csv' 0 2999 | xargs touch)
prefold measure results --limit 500  # how the names are distributed; changes nothing
prefold init results --limit 500     # run it again to change the limit
prefold balance results              # splits and rejoins; run it again to resume
prefold find results run-1234.csv    # results/@run-1@/@2@/run-1234.csv
echo 42 > run-3000.csv
prefold add results run-3000.csv     # moves it in, between two steps
prefold cat results run-3000.csv     # 42
prefold remove results run-3000.csv
```

`balance --steps N` stops after N steps, and `--batch N` sets about how many files a step moves. Run `balance` now and then, since new results can crowd a folder again. The exit code is 0 for success, 1 if a name is missing or taken, 2 for an error, and 3 if `--steps` ran out.

On a local ext4 disk, two million files took 48 s and 250 MB of memory, and a lookup then took 2 ms.

## The lookup rule
The routing record is `.prefold/routes`, in the top folder. Among its lines are some like these:

    route run-1 run-1 @run-1@
    route run-12 run-12 @run-1@/@2@

Each is `route FIRST LAST FOLDER`. FIRST and LAST are percent-encoded, and differ only if the limit is too low for a subfolder per byte. A line covers a name whose first bytes, as many as FIRST has, are from FIRST to LAST.

1. Read the record. The file is in the FOLDER of the last `route` line that covers its name, or in the top folder if none does.
2. Look there, and read the record again. If it has changed, start over.

It needs no lock. `lookup` in test/real_disk.py is the rule in a few lines of Python. A later step can move the file, so use `cat`, or open it as you look, and don't keep the path.

## How a step works
A step lists the tree and writes the next record as `routes.next`. It links the files into their new places, renames that record over `routes`, and removes the old names last. Until they're gone, the old record is kept as `routes.previous`. There's no journal: the next run sees from these records how far the step got, and from the links which names are left over.

Jobs can keep writing into the top folder, and the next step takes their files in. Until then a lookup may miss them, and a file may be moved while it's being written, so `add` is safer.

You can also `rm` the path that a lookup gave, even while a split is interrupted. While `balance` is *running*, use `remove`, or do both under `flock results/.prefold/lock`. Otherwise a file that's deleted just before the record changes is found again until that step ends, or for good if the step is then killed.

A file that prefold can neither keep nor safely delete goes to `.prefold/set-aside/`, with a message. No lookup finds it there. Delete it, or `add` it.

## What's proved, and what's tested
Proved:
- A step changes the record only after its linking has succeeded, and starts removing old names only after the record has changed. It removes an old name only just after a check that the file has a second one. The linking and that check are only tested.
- Recovery's table of decisions never takes in a name that an unfinished step may have left, and never gives a file a name that's taken. It removes a name only if that's a second link, or is in a folder that the step abandoned. Telling which case a name is in is only tested.
- A lookup answers only if the generation that it last read is that of its routing.

Checked on every run: `balance` says "balanced" only after a listing in which no folder is over the limit.

Only tested:
- That the planner reaches that limit and then stops, on generated and awkward names.
- That files stay findable, are never lost and stay deleted. A simulated disk has kills, power cuts and errors, and other commands run in the middle of a step. A real disk has repeated kills, with a reader beside them. slow/millions.sh does that with two million files.

Not tested: NFS, Lustre and other network file systems. There the lock needs `flock` to work across machines, and a lookup needs a client that doesn't cache a stale record. Linux usually refuses to link a file that you neither own nor may write, so run `balance` as a user who can.
