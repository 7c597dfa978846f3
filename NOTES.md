# Notes

## Open questions about the spec
There are none.

## Rules that must always hold
1. Nothing is removed while it has a cleanup hold.
2. Once something is marked for deletion, it never becomes live again.
3. A cascade never takes a child that has a surviving owner, and an orphaning delete takes no child at all.
4. In a foreground delete, blocking children go before their parent.
5. A cascade leaves nothing behind: it takes every child whose last live owner it marks, even one that appears midway.
6. A deletion is only ever stuck on a cleanup that I was told to run, and the explanation names it.
7. A refused call changes nothing, a repeated report changes nothing, and a repeated request does no harm.
8. No resource owns itself, directly or through others, and a link is refused as a cycle only if it would make one.
9. Each removal and each attempt at a cleanup is handed out once, and never for a live resource.
10. Failing, retrying, parking and resuming never release a hold or lose a cleanup. It stays running, waiting or parked until I report its success.
11. A retry never comes early, or before the previous attempt has been reported as failed.
12. A protected resource is never marked for deletion.
13. Protection changes only when I set it or lift it.
14. A printed name, hold or reason never has U+007F to U+009F, U+061C, U+200E, U+200F, U+2028 to U+202E, U+2066 to U+2069 or U+FEFF raw, and a quoted one reads back as JSON to the original.

## Other rules that a user would notice
**Deleting**
- Deleting a resource by its id marks it even if it has live owners, unless protection stops it. Only a cascade spares.
- A background delete marks the children at once. Only their removal is left to happen later.
- In a foreground delete, a parent's own cleanups aren't handed out until its blocking children are gone.
- A foreground delete doesn't wait for a blocking child that it spares. If that child is marked later, while the parent is still there, the parent waits for it after all.
- A link to an owner that has been removed is refused, and the caller decides whether to delete the child.
- A marked resource takes no new holds or owners, and can't drop a hold or be unlinked. The only way past a hold is to report its cleanup's success.
- If one `link` names an owner twice, the last entry says whether the link is blocking.
- Unlinking never deletes, even if it leaves a child with no live owner.
- A spared child keeps its link to a marked owner until that owner is removed, and repeating the link doesn't delete it.
- A spared child stays live if its surviving owner then unlinks or orphans it, even while the first deletion is under way.
- An owner that's being deleted in orphan mode isn't a surviving owner, so it doesn't save a child from another owner's cascade.
- A foreground delete takes over background deletions of the same resource and of those below it. It can't reach past one that has already been removed.
- A background request for a foreground deletion does nothing. A request that would switch to or from orphan mode is refused.
- If a blocking child appears after its parent's cleanups were handed out, they stay due. The parent's removal and its retries wait.
- Deleting a removed resource, or reporting a hold that isn't there, does nothing. An id that was never given out is refused.

**Linking**
- Daily runs of 100,000 datasets with two owners each are linked in under 10 seconds, whatever order they're added and linked in, and even with a restart midway.
- Repeating a link, or changing only whether it's blocking, takes no longer in a deep graph than in a shallow one.
- Refusing a short cycle is quick, even if the link would also make a long one.

**Protection**
- Only a live resource can be protected, or have its protection lifted. Repeating either does nothing. A new, marked or removed resource isn't protected, and all three calls refuse an unknown id.
- A `delete` or a `link` that would mark a protected resource is refused whole, since going on without that resource would break rule 5. It fails with `:protected`, a case of `Problem`, which gives the resource that was to be deleted or linked if that's protected, and otherwise the oldest protected one that would have been marked. A `link` that has another fault too is refused for that.
- Protection stops nothing else. A protected child that a cascade spares, or that an orphaning delete leaves, doesn't stand in the way. It can be unlinked from its last owner.
- Protection isn't a hold, and a child doesn't inherit it. A protected owner keeps a shared child alive just as any live owner does.
- Both saved forms keep it, and an older save loads with nothing protected. A save that protects a marked or missing resource is refused.
- A deletion's time depends on what it marks, or would have marked, and not on the size of the registry or on how many resources are protected.

**Failed cleanups**
- Times are whole seconds, which the caller passes in. They may be negative, and may go backwards.
- Attempts are numbered from 1. A due cleanup is running, waiting for a retry, or parked, and only the running ones are pending.
- An attempt is running until I report on it, however long that takes. Timing one out is my job, and doesn't stop it.
- A failed cleanup waits until the report's time plus a wait. That's the policy's first wait, doubled for each earlier failure in its count, and at most the longest wait. It's parked instead if the failure is permanent, or its count has reached the limit.
- The default policy has a first wait of 10, a longest of 600 and a limit of 8. A first wait or limit below 1, or a longest wait below the first, is refused. A change affects only later reports, whose waits are worked out from the new policy and the whole count.
- A failure of an attempt that has already failed does nothing. One that was never handed out is refused as not due. If the hold is gone, the report does nothing, whatever attempt or name it gives.
- A failure is refused if its retry time wouldn't fit in an Int, and the attempt stays running. One that parks needs no time, so it isn't refused for that.
- A failure of attempt 2^63 - 1, which only a save could lead to, is refused with `:out_of_attempts`. Its success is still accepted.
- A success releases any due cleanup, even a waiting or parked one, whatever attempt it names.
- Only asking for retries hands one out: earliest retry time first, then oldest resource, then hold name. A maximum of 0 or less gives none.
- While a resource waits for a blocking child, its waiting cleanups are held back. They keep their times, but aren't handed out, and don't count for the earliest retry time. Neither of those calls may look through every resource or every failure.
- Resuming makes each waiting or parked cleanup in the deletion's explanation wait for the given time, or its own if earlier, and sets its count to zero. Attempt numbers go on, and running cleanups keep their counts. Resuming a live or removed resource does nothing.
- An unfinished cleanup that has ever failed shows its latest failure, with the reason as a JSON string. The list of failures is by oldest resource, and then hold name.
- Both saved forms keep the policy and the failures. An older save loads with the default policy, and its due cleanups running as attempt 1.
- A caller who never reports a failure needs no change. So the refusals about retries aren't cases of `Problem`, and a blocker's `running` still has every due hold, even a waiting or parked one.

**Ids and names**
- A registry has 2^56 ids. Once they're used up, as a saved one may say they are, `add` fails with `:out_of_ids`, and every other call still works.
- Names of resources and holds are compared byte for byte, and can be any text. Explanations and problems print one as a JSON string if it's empty, or has a space, a comma, a double quote, a control character or one of rule 14's.
- An id stays good after a load only if that save was made after its resource was added. A later one is given out again. This covers reports too.
- An id is just a number, so use it only with the registry that it came from. A report counts only if its resource's name matches too, and otherwise fails with `:not_due`. One from another registry, or about a resource that was lost in a crash, is accepted if its id, name and hold all match a due cleanup.
