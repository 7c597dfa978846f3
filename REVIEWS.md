# Reviews

## 2027-01-07, of 8a52274 (after protection)
**No bug found.**

### What was tried
All of it was through callers that aren't committed.
- **Protection.** 3,000 random histories of 300 steps, with restarts and failed cleanups. Each `delete`, `link` and `finish` was also made on a copy with nothing protected. It gave the same work, or was refused and changed nothing exactly when the copy marked a protected resource. No shared child was taken, nothing went before its cleanups or its blocking children, and every deletion finished.
- **Older saves.** 3,000 each from the first version (b802465) and the one before protection (2775c8b) loaded unchanged, in both forms. Today's version gave the same work, refusals and JSON as the latter on those histories.
- **Damaged saves.** A save cut short at any byte was refused, in both forms. No change to one byte of the binary form caused a panic.
- **Odd input.** Empty, control-character, byte-order-mark, JSON-like and 3 MB names, holds and reasons all survived a restart, as did times at both ends of an Int.
- **Size.** At 400,000, each of these took 6 seconds or less: holds on one resource, owners of one protected child, chains deleted or promoted from the bottom, late children, and tangled owners. A small deletion was no slower among 400,000 protected resources than among 50,000.

### For the owner to decide
README.md or NOTES.md allows each of these, but they could hurt a user. Each was seen, and the worst come first.
1. **An id from before a crash can reach another resource.** Save, add `draft`, crash and load, and then add and protect `db`, which gets the same id. `unprotect(draft)` and `delete(draft)` now mark `db` and hand out its cleanup. Only reports check the name, and even a stale report is accepted if the name and hold were used again. README.md says "Ids are never reused", and doesn't say to save before keeping or showing one.
2. **Protection can be lost without warning.** The version before protection loads a new save by `json.decode`, and then deletes the protected resource. Today's `json.decode` does the same if `protected` is misspelled. `json.decode_strict` refuses both. Neither saved form has a checksum, and one changed byte can lift a protection.
3. **Keeping a shared child depends on the order of two deletes.** `a` and `b` own `file`. Deleting `b` and then orphaning `a` keeps it. Orphaning `a`, to keep it, and then deleting `b` erases it, even while `a` is still there.
4. **A protected resource's parts aren't protected.** With `db` protected, deleting its `volume` hands out `erase`. The ticket asks for this, but it can still cost the database.
5. **A parent's cleanup can run beside its blocking child's.** Delete `project` in the foreground, which hands out `bill`, and then link `file` to it. After a restart, `pending_cleanups()` lists `bill` ahead of the file's `erase`, and README.md says to run them all. A retry of `bill` would have been held back.
6. **A switch to the foreground can miss descendants.** `project` owns `folder`, which has no hold and owns `file`. Delete `project` in the background, and then in the foreground. That's accepted, but `folder` has gone, so `project` is removed while `file` still has its hold.
7. **A protected late child is left with no owner.** Its `link` is refused (question 2 in NOTES.md), so the owner's deletion neither waits for it nor mentions it.
8. **`link` can take minutes in all, on unusual shapes.** Repeating each link of a chain took 5 s at 10,000 resources and 3 minutes at 50,000, though nothing changed. Linking 33,000 resources between an owner that has 33,000 owners and a child that has 33,000 children took nearly 3 minutes. Both are within the cost that README.md gives.

## 2027-01-07, of c45b5b8 (a second look)
**One bug found.** It costs time, and no answer was wrong.

### The bug: linking a deep graph with shared children takes minutes, unless it's done in order
**Input.** This is 1,000 daily runs of 100 datasets, each owned by two from the day before. It's imported in no special order, as a listing by hash or UUID would give it.
1. Add 100,000 resources, and call their ids `ids[0]` to `ids[99_999]`.
2. For each `k` in `0..100_000`, take `i = k * 7919 % 100_000`, and make one `link` of `ids[i]`. If `i < 100` it has no owners. Otherwise they're `ids[i - 100]` and `ids[i / 100 * 100 - 100 + (i + 1) % 100]`.

**The right answer.** Every link is accepted, in a few seconds in all. The same calls take 0.03 s with `i = k`, and 0.04 s in reverse. Loading the finished registry, which also checks it for cycles, takes 0.1 s. No link is repeated, and no resource has more than two owners or two children.

**What it did.** It accepted them all, and took 198 s in an optimized build. That was 4 s at 25,000 resources and 23 s at 50,000, so it grows faster than the square of the size. A random order took 217 s. With each second owner drawn at random from the day before, one year's 36,500 took 39 s shuffled, and 30 s dataset by dataset.

Each call is within the cost that README.md gives, and the last review left two odd shapes to the owner for that reason (its gap 8). I count this one because it's an ordinary first import of ordinary data, and nothing tells a user to sort it. test/linking.stet also sets out to keep linking from growing with the square of the size, even when it's shuffled.

### What else was tried
All of it was through callers that aren't committed, in separate projects that got the package by `stet add`. README.md's first example prints what it says there.
- **Crashes.** 2,000 runs of README.md's restart recipe had 234,000 crashes, both before and after a save, with late and repeated reports from workers that outlived them. Every deletion finished. Nothing was removed twice or before its cleanups, and no cleanup ran for a resource that was saved as live.
- **Several callers.** 64 tasks that shared a registry linked 12,800 late children and reported each twice. The count of removals was right.
- **Registries inside a caller's own saved record,** in a list, a map and an optional. What b802465 and 2775c8b wrote loaded unchanged, in both forms.
- **Every Unicode character,** in a name, a hold and a reason, survived both saved forms.
- **Long use.** 5 million resources passed through a registry of 1,000 at a steady speed, in 13 MB. One that had shrunk from 500,000 was about as quick as a new one. A million failures of one cleanup took 0.2 s.
- **Large damaged saves.** Cycles through 400,000 resources were refused in under a second.
- **Other shuffled imports,** of 200,000. A deep tree, eight levels of shared children, and snapshots with shared chunks each took under a second. Packages that each own five dependencies took 23 s.

### For the owner to decide
These are in addition to the last review's. Each was seen, and the worst come first.
1. **A link can delete a resource that has long stood alone.** `db` has no owner, and owns `table`. `project` is stuck in a deletion. Linking `db` to it, even with a link that isn't blocking, marks both and hands out the table's `erase`. Nothing tells `db` apart from a child that has just appeared, and only protection stops it.
2. **README.md's first example discards what `link` returns.** A caller who copies that loses work whenever the owner is being deleted. A late child with no hold is removed in that call, and is then in neither `unfinished()` nor `pending_cleanups()`, so its record stays for good.
3. **A resource can go while a retry of its cleanup is running.** Report attempt 1 as failed, take attempt 2, and then report a late success of attempt 1. The resource is removed, and its name can be added again. The ticket on retries asks for this, but an attempt that works by name could then erase the new resource.
4. **An attempt whose worker dies is never retried.** `resume`, `take_retries` and `failures()` all pass over it, and its explanation looks like that of one that has just begun. The caller has to time it out and report a failure, which README.md doesn't say.
5. **`resume` on a project passes over children that it doesn't wait for.** Delete `project` in the foreground, and park the `erase` of a child whose link isn't blocking. `resume(project)` is accepted, and that cleanup stays parked.
6. **Saving after every call takes time that grows with the square of the size.** README.md asks for a save with each removal, and a save is always the whole registry. Finishing 10,000 files that way encoded 1.7 GB in 3.5 s. It doesn't say that reports can share a save.
7. **An upgrade can stop a caller's build.** A caller that saves a `Registry` inside its own type, and has run `stet accept`, gets three `old-bytes` errors on moving from 2775c8b to today's version. Its data does load, and accepting both types with `:same` mends the build. The errors also offer `:lost`, and README.md doesn't say which is right.
8. **Quoting leaves some control characters as they are.** In a name, a hold or a reason, U+007F to U+009F, the line separator and the marks that reverse text all reach an explanation unescaped. A reason from outside could use them to garble a terminal or a log.
