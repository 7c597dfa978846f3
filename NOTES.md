# Notes

## Open questions about the spec
There are none.

## Rules that must always hold
1. Nothing is removed while it has a cleanup hold. Once a resource is marked, the only way past a hold is to report its cleanup's success, so failing, retrying, parking and resuming never release a hold or lose a cleanup.
2. Once something is marked for deletion, it never becomes live again.
3. A cascade takes every child whose last live owner it marks, even one that appears midway, and never one that has a surviving owner. An orphaning delete takes no child at all.
4. In a foreground delete, blocking children go before their parent.
5. A deletion is only ever stuck on a cleanup that I was told to run, and the explanation names it.
6. A refused call changes nothing, a repeated report changes nothing, and a repeated request does no harm.
7. No resource owns itself, directly or through others, and a link is refused as a cycle only if it would make one.
8. Each removal and each attempt at a cleanup is handed out once, and never for a live resource. A retry never comes early, or before the previous attempt has been reported as failed.
9. A protected resource is never marked for deletion, and protection changes only when I set it or lift it.
10. A printed name, hold or reason never has U+007F to U+009F, U+061C, U+200E, U+200F, U+2028 to U+202E, U+2066 to U+2069 or U+FEFF raw, and a quoted one reads back as JSON to the original.

## Other rules that a user would notice
These are the ones that neither SPEC.md nor README.md gives.

**Deleting**
- Deleting a resource by its id marks it even if it has live owners. Only a cascade spares.
- A background delete marks the children at once. Only their removal is left to happen later.
- A foreground delete doesn't wait for a blocking child that it spares. If a blocking child is marked or appears later, while the parent is still there, the parent's removal and its retries wait for it. Cleanups that were already handed out stay due.
- An owner that's being deleted, even in orphan mode, isn't a surviving owner, so it doesn't save a child from another owner's cascade.
- A spared child keeps its link to a marked owner until that owner is removed. It stays live if that link is repeated, or if its surviving owner unlinks or orphans it.
- A foreground delete takes over background deletions of the same resource and of those below it. It can't reach past one that has already been removed.
- A background request for a foreground deletion does nothing, and nor does deleting a removed resource. A request that would switch to or from orphan mode is refused.

**Holds and links**
- Only a live resource can gain or drop a hold or an owner. Unlinking never deletes, even if it leaves a child with no live owner.
- Daily runs of 100,000 datasets with two owners each are linked in under 10 seconds, whatever order they're added and linked in, and even with a restart midway.
- Refusing a short cycle is quick, even if the link would also make a long one.

**Protection**
- Only a live resource can be protected, or have its protection lifted, and repeating either does nothing. A new resource isn't protected.
- `:protected` names the resource that was to be deleted or linked if that's protected, and otherwise the oldest protected one that would have been marked. A `link` that has another fault too is refused for that.

**Reports and retries**
- A report of success or failure does nothing if the hold is gone, whatever attempt or name it gives. Otherwise it's refused with `:not_due` unless the cleanup is due and the resource's name matches.
- A success releases any due cleanup, even a waiting or parked one, whatever attempt it names.
- Attempts are numbered from 1, each one after the last. A failure of one that has already failed does nothing, and a failure of one that was never handed out is refused with `:not_due`.
- Times may be negative, and may go backwards. A failure is refused if its retry time wouldn't fit in an Int, and the attempt stays running. One that parks needs no time, so it isn't refused for that.
- A failure of attempt 2^63 - 1, which only a save could lead to, is refused with `:out_of_attempts`. Its success is still accepted.
- A policy is refused if its first wait or its limit is below 1, or its longest wait is below the first. A change affects only later reports, whose waits are worked out from the new policy and the whole count of failures.
- A retry that's held back keeps its time. Asking for a maximum of 0 or fewer retries gives none.
- Resuming makes each waiting or parked cleanup in the deletion's explanation wait for the given time, or its own if earlier, and sets its count of failures to zero. Attempt numbers go on, and running cleanups keep their counts. Resuming a live or removed resource does nothing.
- `pending_cleanups()` has only the attempts that are running, but a blocker's `running` has every due hold, even a waiting or parked one. `failures()` is in order of oldest resource, and then hold name.
- A bad policy, and a retry time or an attempt number that's too large, fail with a `RetryProblem`. Every other refusal is a `Problem`.

**Ids, names and saves**
- An id that was never given out is refused. An id is just a number, so use it only with the registry that it came from.
- A registry has 2^56 ids. Once they're used up, as a saved one may say they are, `add` fails with `:out_of_ids`, and every other call still works.
- Names of resources and holds can be any text, and are compared byte for byte. `add` refuses a name that's in use, which is free again after its resource is removed.
- A save is refused if it has a repeated id or name, a bad policy, a missing owner, a cycle, a stalled deletion, a failure of a cleanup that isn't due, or protection of a marked or missing resource.

**Printing**
- A reason prints as a JSON string. So does a name or a hold that's empty, or has a space, a comma, a double quote, a control character or one of rule 10's. Those of rule 10 appear as `\u` and four lower-case hex digits.
- A cleanup that has ever failed is explained as in `file waits for cleanup erase (attempt 1 failed: "disk full"; retry at 110)`. The ending may also be `held back`, `parked` or `attempt 2 running`.
