# Notes

## Open questions about the spec
- **When does a background delete reach the children?** Here it marks them at once, and only their removal is left to happen later. Waiting until the parent is gone would let a doomed resource pass for a surviving owner.
- **When do a parent's own cleanups run in a foreground delete?** Here they wait until its blocking children are gone, since the children may live in what those cleanups release.
- **Does a foreground delete wait for a blocking child that it spares?** Here it doesn't, since it would wait forever. If that child is marked later, while the parent is still there, the parent waits for it after all.
- **What about a child that appears after its owner has been removed?** Here the link is refused, and the caller decides whether to delete the child. The owner's mode is forgotten by then, and a guess could destroy what an orphaning delete was meant to keep.
- **Should a spared child be deleted if its surviving owner then lets it go?** Here it stays, whether it's unlinked or orphaned, even if the first deletion is still under way. It ends up live with no owner. Deleting it would make its fate depend on how long that deletion's cleanups took.
- **Should an id be tied to its registry?** Here it's just a number. So a report from another registry, or about a resource that was lost in a crash before it was saved, is accepted if its id, name and hold all match a due cleanup. Telling them apart would need a token from the caller, and a new saved form.

## Rules that must always hold
1. Nothing is removed while it has a cleanup hold.
2. Once something is marked for deletion, it never becomes live again.
3. A cascade never takes a child that has a surviving owner, and an orphaning delete takes no child at all.
4. In a foreground delete, blocking children go before their parent.
5. A cascade leaves nothing behind: it takes every child whose last live owner it marks, even one that appears midway.
6. A deletion is only ever stuck on a cleanup that I was told to run, and the explanation names it.
7. A refused call changes nothing, and a repeated request or report does no harm.
8. No resource owns itself, directly or through others.
9. Each removal and each cleanup is handed out once, and never for a live resource.

## Other rules that a user would notice
- Deleting a resource by its id marks it even if it has live owners. Only a cascade spares.
- A marked resource takes no new holds or owners, and can't drop a hold or be unlinked. The only way past a hold is to report its cleanup.
- If one `link` names an owner twice, the last entry says whether the link is blocking.
- Unlinking never deletes, even if it leaves a child with no live owner.
- A spared child keeps its link to a marked owner until that owner is removed, and repeating the link doesn't delete it.
- An owner that's being deleted in orphan mode isn't a surviving owner, so it doesn't save a child from another owner's cascade.
- A foreground delete takes over background deletions of the same resource and of those below it. It can't reach past one that has already been removed.
- A background request for a foreground deletion does nothing. A request that would switch to or from orphan mode is refused.
- If a blocking child appears after its parent's cleanups were handed out, they stay due, and only the parent's removal waits.
- Deleting a removed resource, or reporting a hold that isn't there, does nothing. An id that was never given out is refused.
- A registry has 2^56 ids. Once they're used up, as a saved one may say they are, `add` fails with `:out_of_ids`, and every other call still works.
- Names of resources and holds are compared byte for byte, and can be any text. Explanations and problems print one as a JSON string if it's empty, or has a space, a comma, a double quote, a byte order mark or a control character.
- Nothing ties an id to its registry, so use it only with the one that it came from. A report releases a hold only if its resource's name matches too, and otherwise fails with `:not_due`.
