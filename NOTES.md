# Notes

## Open questions
- Should `balance` stop if a colleague's prefix folder gives more than the top folder now does? It can't change that folder, and carries on, so rule 12 has a gap until that colleague or root runs `init`.

## Rules that must always hold
1. If my file exists, the lookup finds it: before, during and after a split or a rejoin, and after a crash at any point. A file counts if it was there at the first `init`, once `add` has accepted it, or once a step has taken it in from the top folder and ended.
2. When balancing says that it has finished, no folder has more entries than the limit, however alike the names are.
3. A file that I deleted never comes back, by `find` or by the published rule, whatever kind of rename the disk has, even if a split was running or interrupted at the time, or is killed afterward. I delete a file with `remove`, or at the path that a lookup leads to at that moment. Nor does it come back because `add` is given a link that a step left.
4. Balancing never destroys or overwrites a result.
5. A result that was accepted stays, even if it arrived in the middle of balancing or the power fails afterward.
6. Running it again always finishes the job, and then changes nothing more.
7. If a split is killed, a job's file with a new name is found after the next `balance` that finishes, unless that split left no list. Rule 3 comes first: on a disk like NFS, a second kill just as the file is taken in can leave it unclear, and it's then set aside.
8. `list` gives each matching result that exists throughout its run exactly once, however balancing moves it meanwhile, and never one that was deleted before it began. That covers waiting files, as far as rule 10 does.
9. Piping `list` into `remove --stdin`, with `--null` on both or neither, never deletes a result that the patterns don't match, even if `list` is killed.
10. `find`, `cat`, `list` and the published rule agree about a job's file that's waiting in the top folder. They find it even as it's moved home. Rule 3 comes first: they miss it while it can't be told from a deleted file, at the times that README.md lists.
11. A waiting file never hides or replaces a result that's at home. The exception is while a step is unfinished: a job that writes a result's name in the top folder can then replace that result, or overwrite it with no copy kept.
12. Balancing never lets anyone read, change or delete what the top folder kept from them, within the limits in README.md's "Who has access".
13. `cat` never prints the file that is its own standard output.

## Other rules
- Only regular files are results, even hidden ones. Symbolic links, pipes and the owner's own subfolders stay in the top folder, count against its limit, and aren't looked up.
- A waiting file's path is its own only until it's moved home. A file that's renamed to that path afterward is set aside.
- An old name doesn't count once the record has changed. Removing a path that was looked up before then doesn't reliably delete the result, and a file that's renamed over it just before the step unlinks it is lost.
- One file that can't be linked stops all balancing, on every run until it's dealt with. The error names it and says why, and the exit code is 2. That goes for a colleague's read-only file, and for one that would pass the disk's limit on links (65,000 on ext4), where a smaller `--batch` may help.
- A folder's entries are its files and its subfolders, and `.prefold` counts in the top one. The limit doesn't apply inside `.prefold`.
- The limit is at least 3. Balancing fails if the top folder is crowded, and what can't be moved leaves no room there for two subfolders.
- A folder is split once it's over the limit, largest prefixes first, until it's half full or nothing more can be grouped.
- A subfolder is rejoined when it has at most one file, or when its parent would then be at most half full. But a result is kept out of the top folder while a subfolder, link or pipe there has its name, so its own subfolder stays.
- The names `.prefold` and `@…@`, with only letters, digits and `-._%~+` in between, are reserved. `init`, `measure`, `balance` and `add` refuse a file that has one. A folder that's given one after `init` is taken for prefold's own.
- Anything but a result or a prefix folder inside a prefix folder stops `measure` and `balance`, until it's moved out.
- `add` takes only regular files, and none from `.prefold` but those that are set aside. It never replaces a result. A file that's already at home is accepted as it is. From another disk, it copies the file and then removes the original. The copy keeps the date and permissions, and the owner and group as far as the user may give them. If the original changes during the copy, `add` fails and leaves it.
- A file that's written into the top folder under the name of a result in a subfolder is set aside, and the result stays. But if it's renamed over a link that an unfinished step has there, it may become the result, and the version before it is set aside. If it's written into that link, it changes the result itself.
- `remove` sets a waiting file aside before it deletes the result of that name, so a kill can't leave the one in the other's place. It does that to any other regular file with the name in the top folder, even an old version that a killed step left. If the result is deleted by hand, lookups give the waiting file from then on.
- To `add` and `remove`, a file in the top folder that lookups miss is no result, and its name is free.
- `add` refuses a file in a prefix folder that an unfinished step was moving such names into or out of, even if the step's list doesn't have its name. It accepts a step's link to a result that's at home, and says that the name is taken if another result has it. A deleted file's link that `add` itself sets aside, as it confirms the step, is refused like the others. A user's own link to such a file, outside the tree, is accepted.
- Given another hard link to a waiting file, `add` moves the waiting file home and leaves that link.
- An empty marker counts as no list, since older versions wrote those. A step that links nothing writes `none` in its marker.
- A disk is treated like NFS if it has no exclusive rename, or can't swap two names. A run finds that out with two empty files in `.prefold`, before it first takes a file in. What a kill leaves in `.prefold/moving/` is dealt with by the next `balance`, `add` or `remove`. A file there that can't be linked is renamed to its home after a look, so it could replace one that's put there by hand in that instant.
- If a folder is copied while a step is unconfirmed, so that a file's two names get different inodes, the one at the new name stays and the other is set aside.
- A folder that can't have the top folder's group isn't set-group-ID. A step that's killed as it makes a folder may leave one that stops other users' `measure` until the next `balance`. If `init` is killed before it has made the record, only the same user can be relied on to run it again.
- `init` says nothing of what it may not change. It finds the prefix folders by the records, and takes any folder in `.prefold`, and any file there that's named like a lock, a record or a marker, for prefold's own.
- `cat` finds its output by `/proc/self/fd/1`. It fails if that file's full path is over 4,096 bytes.
- While a step is unconfirmed, `measure` counts a file that was deleted as it moved, in the forecast too.
- If the top folder is sticky and anyone can write it (mode 1777), only the user who ran `init` can be relied on to change the tree, and `balance` may fail after a change of owner until `init` is run again.
- If a step was killed before it was confirmed, the next `add` or `remove` confirms it first, which takes a listing of the whole tree.
- Before each step, balancing holds back for up to 5 s for any `add`, `remove` or `init` that's waiting.
- A result that's added or deleted while `list` runs may be listed or not.
- `list` needs the folders whose prefix could begin a name that a pattern matches, and the top one. A prefix folder that's missing has no results, as for `find`.
- In a pattern, the first `]` that has no backslash ends a bracket, so `[]a]` is bad. A plain `-` can be either end of a range, and one just after a range is plain. There are no classes like `[:digit:]`. A slash is bad even in brackets or after a backslash.
- A pattern that matches only names that are left out for their line breaks isn't named as matching nothing.
- `--stdin` takes every other byte as part of the name, even a carriage return. Its error is about the first bad name, and counts from 1. With empty input, the folder isn't even opened.
- Without `--stdin`, `--null` changes nothing for `cat` and `remove`.
