# Notes

## Open questions
- **What is a result?** The spec only says "files". Every regular file in the folder is one, even a hidden one. Symbolic links, pipes and the owner's own subfolders can't be moved safely by hard links, so they stay in the top folder, count against its limit, and aren't looked up.
- **How do results arrive and leave?** Both through the tool and by hand: a job may keep writing into the top folder, and a user may `rm` the path that a lookup gave. In one case the links can't tell those apart: an interrupted step left a name behind, and its file is no longer where the lookup leads. That file is set aside, where no lookup finds it, so that it neither comes back nor is lost. Would the owner rather have it deleted?
- **Must a plain `rm` be safe beside a running step?** It is during an interrupted one, and `remove` always is. But an `rm` without the lock, in the moments between a step's last look and its change of the record, leaves the new link findable until that step sets it aside. If the step is killed first, the links look just like a finished move, and the file stays. Closing that gap would take a journal, so rule 3 asks for the lock while balancing runs.

## Rules that must always hold
1. If my file exists, the lookup finds it: before, during and after a split or a rejoin, and after a crash at any point.
2. When balancing says that it has finished, no folder has more entries than the limit, however alike the names are.
3. A file that I deleted never comes back, even if a split was interrupted at the time.
4. Balancing never destroys or overwrites a result.
5. A result that was accepted stays, even if it arrived in the middle of balancing or the power fails afterward.
6. Running it again always finishes the job, and then changes nothing more.

## Other rules
- A folder's entries are its files and its subfolders, and `.prefold` counts in the top one. The limit doesn't apply inside `.prefold`.
- The limit is at least 3. Balancing fails if the top folder is crowded, and what can't be moved leaves no room there for two subfolders.
- A folder is split once it's over the limit, largest prefixes first, until it's half full or nothing more can be grouped.
- A subfolder is rejoined when it has at most one file, or when its parent would then be at most half full. But a result is kept out of the top folder while a subfolder, link or pipe there has its name, so its own subfolder stays.
- The names `.prefold` and `@…@`, with only letters, digits and `-._%~+` in between, are reserved. `init`, `measure`, `balance` and `add` refuse a file that has one. A folder that's given one after `init` is taken for prefold's own.
- Anything but a result or a prefix folder inside a prefix folder stops `measure` and `balance`, until it's moved out.
- `add` takes only regular files, and never replaces a result. A file that's already at home is accepted as it is. From another disk, it copies the file and then removes the original.
- A file that's written into the top folder under the name of a result in a subfolder is set aside, and the result stays.
- New folders and records get the top folder's mode, and its owner and group as far as the user may give them.
- Before each step, balancing holds back for up to 5 s for any `add`, `remove` or `init` that's waiting.
