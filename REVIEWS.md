# Reviews

## 2027-01-07, of 8a52274 (after protection)
**No bug found.**

### What was tried
All of it was through callers that aren't committed.
- **Protection.** 3,000 random histories of 300 steps, with restarts and failed cleanups. Each `delete`, `link` and `finish` was also made on a copy with nothing protected. It gave the same work, or was refused and changed nothing exactly when the copy marked a protected resource. No shared child was taken, nothing went before its cleanups or its blocking children, and every deletion finished.
- **Older saves.** 3,000 each from the first version (b802465) and the one before protection (2775c8b) loaded unchanged, in both forms. Today's version gave the same work, refusals and JSON as the latter on those histories.
- **Damaged saves.** A save cut short at any byte was refused, in both forms. No change to one byte of the binary form caused a panic.
- **Odd input.** Empty, control-character, byte-order-mark, JSON-like and 3 MB names, holds and reasons all survived a restart, as did times at both ends of an Int.
- **Size.** At 400,000, each of these took 6 seconds or less: holds on one resource, owners of one protected child, chains deleted or promoted from the bottom, late children, and tangled owners. A small deletion was no slower among 400,000 protected resources than among 50,000.

### For the owner to decide
README.md or NOTES.md allows each of these, but they could hurt a user. Each was seen, and the worst come first.
1. **An id from before a crash can reach another resource.** Save, add `draft`, crash and load, and then add and protect `db`, which gets the same id. `unprotect(draft)` and `delete(draft)` now mark `db` and hand out its cleanup. Only reports check the name, and even a stale report is accepted if the name and hold were used again. README.md says "Ids are never reused", and doesn't say to save before keeping or showing one.
2. **Protection can be lost without warning.** The version before protection loads a new save by `json.decode`, and then deletes the protected resource. Today's `json.decode` does the same if `protected` is misspelled. `json.decode_strict` refuses both. Neither saved form has a checksum, and one changed byte can lift a protection.
3. **Keeping a shared child depends on the order of two deletes.** `a` and `b` own `file`. Deleting `b` and then orphaning `a` keeps it. Orphaning `a`, to keep it, and then deleting `b` erases it, even while `a` is still there.
4. **A protected resource's parts aren't protected.** With `db` protected, deleting its `volume` hands out `erase`. The ticket asks for this, but it can still cost the database.
5. **A parent's cleanup can run beside its blocking child's.** Delete `project` in the foreground, which hands out `bill`, and then link `file` to it. After a restart, `pending_cleanups()` lists `bill` ahead of the file's `erase`, and README.md says to run them all. A retry of `bill` would have been held back.
6. **A switch to the foreground can miss descendants.** `project` owns `folder`, which has no hold and owns `file`. Delete `project` in the background, and then in the foreground. That's accepted, but `folder` has gone, so `project` is removed while `file` still has its hold.
7. **A protected late child is left with no owner.** Its `link` is refused (question 2 in NOTES.md), so the owner's deletion neither waits for it nor mentions it.
8. **`link` can take minutes in all, on unusual shapes.** Repeating each link of a chain took 5 s at 10,000 resources and 3 minutes at 50,000, though nothing changed. Linking 33,000 resources between an owner that has 33,000 owners and a child that has 33,000 children took nearly 3 minutes. Both are within the cost that README.md gives.
