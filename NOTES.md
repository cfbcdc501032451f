# Notes
README.md explains the terms that are used here.

## Rules that must always hold
1. If my file exists, the lookup finds it: before, during and after a split or a rejoin, and after a crash or a power cut at any point. A file counts if it was there at the first `init`, once `add` has accepted it, even in the middle of balancing, or once a step has taken it in from the top folder and ended.
2. A file that I deleted never comes back, by `find` or by the published rule, whatever kind of rename the disk has, even if a split was running or interrupted at the time, or is killed afterward. I delete a file with `remove`, or at the path that a lookup leads to at that moment. Nor does it come back because `add` is given a link that a step left.
3. Balancing never destroys or overwrites a result, and a waiting file never hides or replaces one that's at home. The one exception is a job's write during an unfinished step, in README.md's "Known limits".
4. Running `balance` again always finishes the job, and then changes nothing more. When it says that it has finished, no folder has more entries than the limit, however alike the names are.
5. `find`, `cat`, `list` and the published rule agree about a waiting file, and find it even as it's moved home. If a split is killed, a job's file with a new name is found after the next `balance` that finishes. Rule 2 comes first: a job's file is missed, and after a kill set aside, while it can't be told from a deleted file, at the times that README.md lists.
6. `list` gives each matching result that exists throughout its run exactly once, however balancing moves it meanwhile, and never one that was deleted before it began. One that's added or deleted meanwhile may be listed or not. That covers waiting files, as far as rule 5 does.
7. Piping `list` into `remove --stdin`, with `--null` on both or neither, never deletes a result that the patterns don't match, even if `list` is killed.
8. Balancing never lets anyone read, change or delete what the top folder kept from them, within the limits in README.md's "Who has access".
9. `cat` never prints the file that is its own standard output.

## Other rules
### Balancing
- Only regular files are results, even hidden ones. Symbolic links, pipes and the owner's own subfolders stay in the top folder, and aren't looked up. They count against its limit, as `.prefold` and the prefix folders do. The limit doesn't apply inside `.prefold`.
- The limit is at least 3. Balancing fails if the top folder is crowded, and what can't be moved leaves no room there for two subfolders.
- A folder is split once it's over the limit, largest prefixes first, until it's half full or nothing more can be grouped.
- A subfolder is rejoined when it has at most one file, or when its parent would then be at most half full. But a result is kept out of the top folder while a subfolder, link or pipe there has its name, so its own subfolder stays.
- `measure`'s "files to move" counts each file that would end in another folder than it's in now.
- `init`, `measure`, `balance` and `add` refuse a file that has a reserved name.
- One file that can't be linked stops all balancing, on every run until it's dealt with, and the error says why. That also goes for one that would pass the disk's limit on links (65,000 on ext4), where a smaller `--batch` may help.
- Before each step, balancing holds back for up to 5 s for any `add`, `remove` or `init` that's waiting.

### Unfinished steps
- If a step was killed before it was confirmed, the next `add` or `remove` confirms it first, which takes a listing of the whole tree. Until it's confirmed, `measure` counts a file that was deleted as it moved, in the forecast too.
- A file that's renamed over a link that an unfinished step has in the top folder may become the result, and the version before it is then set aside. But one that's renamed over an old name just before the step unlinks it is lost. Writing into such a link changes the result itself.
- If a folder is copied while a step is unconfirmed, so that a file's two names get different inodes, the one at the new name stays and the other is set aside.
- A step that links nothing writes `none` in its marker, since an empty marker counts as no list.
- A disk is treated like NFS if it has no exclusive rename, or can't swap two names. A run finds that out with two empty files in `.prefold`, before it first takes a file in. What a kill leaves in `.prefold/moving/` is dealt with by the next `balance`, `add` or `remove`. A file there that can't be linked is renamed to its home after a look, so it could replace one that's put there by hand in that instant.

### `add` and `remove`
- `add` takes only regular files, and none from `.prefold` but those that are set aside. It never replaces a result. A file that's already at home is accepted as it is, and so is a step's link to it. Given another hard link to a waiting file, `add` moves the waiting file home and leaves that link.
- From another disk, `add` copies the file and then removes the original. The copy keeps the date and permissions, and the owner and group as far as the user may give them. If the original changes during the copy, `add` fails and leaves it.
- `add` refuses a file in a prefix folder that an unfinished step was moving such names into or out of, even if the step's list doesn't have its name. It also refuses a deleted file's link that it has just set aside, as it confirmed the step. If another result has the name, it says that instead. A user's own link to such a file, outside the tree, is accepted.
- To `add` and `remove`, a file in the top folder that lookups miss is no result, and its name is free.
- Before `remove` deletes a result, it sets aside any other regular file with that name in the top folder, even an old version that a killed step left. So a kill can't leave the one in the other's place. If the result is deleted by hand, lookups give the waiting file from then on.

### Access
- A folder that can't have the top folder's group isn't set-group-ID.
- A step that's killed as it makes a folder may leave one that stops other users' `measure` until the next `balance`. If `init` is killed before it has made the record, only the same user can be relied on to run it again.
- `init` says nothing of what it may not change. It finds the prefix folders by the records, and takes any folder in `.prefold`, and any file there that's named like a lock, a record or a marker, for prefold's own.
- If the top folder is sticky and anyone can write it (mode 1777), only the user who ran `init` can be relied on to change the tree, and `balance` may fail after a change of owner until `init` is run again.

### Patterns and pipes
- A prefix folder that's missing has no results, for `list` as for `find`.
- In a pattern, the first `]` that has no backslash ends a bracket, so `[]a]` is bad. A plain `-` can be either end of a range, and one just after a range is plain. There are no classes like `[:digit:]`. A slash is bad even in brackets or after a backslash.
- A pattern that matches only names that are left out for their line breaks isn't named as matching nothing.
- `--stdin` takes every byte but the ending as part of a name, even a carriage return. Its error gives the position of the first bad name, counting from 1. With empty input, the folder isn't even opened.
- `cat` finds its output by `/proc/self/fd/1`. It fails if that file's full path is over 4,096 bytes.
