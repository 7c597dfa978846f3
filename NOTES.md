# Notes

## Open questions about the spec
- **When does a background delete reach the children?** Here it marks them at once, and only their removal is left to happen later. Waiting until the parent is gone would let a doomed resource pass for a surviving owner.
- **When do a parent's own cleanups run in a foreground delete?** Here they wait until its blocking children are gone, since the children may live in what those cleanups release.
- **Does a foreground delete wait for a blocking child that it spares?** Here it doesn't, since it would wait forever. If that child is marked later, while the parent is still there, the parent waits for it after all.
- **What about a child that appears after its owner has been removed?** Here the link is refused, and the caller decides whether to delete the child. The owner's mode is forgotten by then, and a guess could destroy what an orphaning delete was meant to keep.

## Rules that must always hold
1. Nothing is removed while it has a cleanup hold.
2. Once something is marked for deletion, it never becomes live again.
3. A cascade never takes a child that has a surviving owner, and an orphaning delete takes no child at all.
4. In a foreground delete, blocking children go before their parent.
5. A cascade leaves nothing behind: it takes every child whose last live owner it marks, even one that appears midway.
6. A deletion is only ever stuck on a cleanup that I was told to run, and the explanation names it.
7. A refused call changes nothing, and a repeated request or report does no harm.
