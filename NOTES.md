# Notes

## Open questions
- **What is a result?** The spec only says "files". Every regular file in the folder is one, even a hidden one. Symbolic links, pipes and the owner's own subfolders can't be moved safely by hard links, so they stay in the top folder, count against its limit, and aren't looked up.
- **How do results arrive and leave?** Both through the tool and by hand: a job may keep writing into the top folder, and a user may `rm` the path that a lookup gave. In one case the links can't tell those apart: an interrupted step left a name behind, and its file is no longer where the lookup leads. That file is set aside, where no lookup finds it, so that it neither comes back nor is lost. Would the owner rather have it deleted?

## Rules that must always hold
1. If my file exists, the lookup finds it: before, during and after a split or a rejoin, and after a crash at any point.
2. When balancing says that it has finished, no folder has more entries than the limit, however alike the names are.
3. A file that I deleted never comes back, even if a split was interrupted at the time.
4. Balancing never destroys or overwrites a result.
5. A result that was accepted stays, even if it arrived in the middle of balancing or the power fails afterward.
6. Running it again always finishes the job, and then changes nothing more.
