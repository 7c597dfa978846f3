# deletion
Deleting a project may mean first releasing its files, its addresses and its child projects, some of which have other owners. This Stet package keeps the books for that. You register resources, their owners and their *holds*, which name the cleanups that have to succeed before a resource can go. When you ask for a deletion, it tells you which cleanups to run, which records to remove, and what a stuck deletion is waiting for. It does no input or output of its own.

## Running a deletion
Add the package to your project with `stet add PATH/TO/THIS/FOLDER local/deletion`.

```stet
import local/deletion { Owner, Registry, Work }

// Acts on the work that a call returned, and on all the work that follows from it.
fn carry_out(edit registry: Registry, take first: Work) {
  var queue = Deque.of([first])
  while queue.pop_front() is some(work) {
    for resource in work.removals { Console.print("remove {resource.name}") }
    for cleanup in work.cleanups {
      Console.print("run {cleanup.hold}")
      queue.push_back(registry.finish(cleanup))  // Only report one that has succeeded.
    }
  }
}

fn main() {
  var registry = Registry.new()
  project = registry.add("project", holds: ["close-billing"])
  file = registry.add("file", holds: ["erase-blob"])

  // A link returns work too, if it brings the child into a deletion that's under way.
  linking = registry.link(file, [Owner { id: project }])
  carry_out(edit registry, linking)

  deleting = registry.delete(project, :foreground)
  Console.print("{registry.explain(project)}")
  carry_out(edit registry, deleting)
}
```
```text
project waits for file, then cleanup close-billing
file waits for cleanup erase-blob
run erase-blob
remove file
run close-billing
remove project
```
A resource is *live* until a deletion *marks* it. Each of its cleanups is *due* from when it's handed out until you report its success to `finish`. `delete`, `link` and `finish` all return `Work`, and you must always act on it. Make its `removals` in the order that you get them, within a call and from one call to the next, and then run its `cleanups`. demo/main.stet is a longer example.

The mode that you give `delete` decides what happens to the children. A link is *blocking* unless it says `is_blocking: false`.

| Mode | Children with no other live owner | The resource's own cleanups and removal |
|-|-|-|
| `:foreground` | are deleted, in the foreground too | wait until its marked, blocking children are gone |
| `:background` | are deleted | don't wait |
| `:orphan` | stay | don't wait |

`explain(id)` lists the resources and holds that a deletion waits for, and `unfinished()` lists everything that's marked. `stet doc deletion.stet -v` describes every call, and NOTES.md has the finer rules. A refused call changes nothing, and fails with a `Problem` or a `RetryProblem`.

### A child that appears midway
Add it and link it like any other, with all of its owners in one call. If it has no live owner, it joins its owner's foreground or background deletion. If an owner has already been removed, `link` fails with `:removed` and that owner's id, and makes none of the links. Link the child again to its other owners, since one may still need it. If it has no others, you can `delete` it to run its cleanups.

### A cleanup that fails
Pass it to `report_failure` with a reason and the time, in whole seconds. It then *waits* for a retry. The wait is 10 seconds at first, and doubles with each further failure, up to 600. After 8 failures, or one that you call permanent, it's *parked* until you `resume` its deletion or report its success. `set_policy` changes those three numbers. The explanation and `failures()` show each cleanup's latest failure.

Only `take_retries` hands out a retry, so call it at `next_retry_time()`. Ask for that time again after each call that changes the registry, because a resource's retries are *held back* while a child blocks it, and the `finish` that lets them go doesn't hand them out.

### Guarding against a mistaken delete
After `protect(id)`, and until `unprotect(id)`, any `delete` or `link` that would mark that resource is refused with `:protected`. To delete its owner and keep it, unlink it, give it another live owner, or use `:orphan`. Protection isn't a hold, and children don't inherit it, so they can still be deleted.

### Printing
Explanations and problems are safe to print, even if their text came from outside, because they quote and escape it as NOTES.md says. The text that you get as data, such as `resource.name`, is the original, and so is the text in a save. Escape it if you print it yourself.

## Saves, crashes and dead workers
Save a registry with `json.encode(registry)` or `bytes.encode(registry)`, and follow these rules.

1. **Remove records in the same transaction as the save.** A removal is handed out only once.
2. **Save before you run a call's cleanups or retries.** Otherwise a crash could bring a resource back as live after they've run.
3. **Save before you keep or show an id.** An id is good after a load only if that save was made after its resource was added, and then it's never given out again. A later id is unknown at first, and then goes to another resource, which any call with that id would reach. A report about the lost resource would count for the new one, if the name and the hold matched too.
4. **Load JSON with `json.decode_strict<Registry>`.** `json.decode` skips a misspelled `mode` or `protected` field, which would leave a resource live or unprotected.
5. **Run `pending_cleanups()` after a load.** A cleanup may then run twice, so make that harmless. One that was running before a child began to block its resource is in that list too, so it can run again before that child is gone.
6. **Give each attempt a deadline,** including those that you run again after a load, and call `report_failure` once it has passed. The package can't tell a dead worker from a slow one. Until you report on an attempt, it isn't retried, `resume` passes over it, and it adds nothing to `failures()`. A timeout counts toward the limit like any other failure, and does nothing if the attempt has been reported meanwhile.
7. **Expect an attempt that timed out to keep running,** beside its retry, and even after the resource is removed and its name is used again. Its late report can't touch the new resource, but a cleanup that erases by name would erase the new one's data. So stop the old worker first, or have cleanups act on something that's never used again, such as a storage key of each resource's own.

### Saves from other versions
A save from before retries loads with the default policy, and with its due cleanups running as attempt 1. One from before protection loads with nothing protected. Those older versions can't be relied on to read a new save, and their `json.decode` would silently drop its protection.

## What the calls cost
- **A deletion** takes time in proportion to the resources and links that it touches, however many are protected. One that's refused for a protected descendant goes through all that it would have marked.
- **Links** can be made in any order. The registry ranks owners before their children, starting from the order that you add them in. A link that agrees with the ranks takes no longer in a deep graph than in a shallow one, and that includes repeating a link or changing whether it's blocking. Any other link searches for a cycle. At worst, that takes time in proportion to the links above its owners or those below the child, whichever are fewer, times a logarithm. It's usually far less, but refusing a long cycle, or reversing which of two large groups owns the other, can cost that much every time.
- **A failure or a retry** takes a few changes to a sorted queue, however many are waiting or held back, and `next_retry_time()` reads its front. `resume` takes time in proportion to the explanation, and `failures()` sorts all the failures.
- **`pending_cleanups()` and `unfinished()`** look at every resource, so don't call them after each report.

| What was measured | Time |
|-|-|
| Building, deleting, explaining, saving and loading a million resources | 5 to 10 s, and about 2 GB |
| Linking 100,000 datasets with two owners each, added by date and linked out of order | 0.2 s |
| The same, added and linked at random | 1 to 2 s, or 14 s for a million |
| One link at its worst cost, among 100,000 resources | up to about 0.1 s |
| Deleting 200,000 files, failing each cleanup, and retrying them 100 at a time | about 1 s |

## What's proved
These hold for every call that returns, on a new registry or a loaded one.

- **Holds.** No resource is removed while it has a hold. A hold only goes when you drop it from a live resource, or report its cleanup's success once that's due.
- **Marks.** A marked resource never becomes live again, and a removed one never comes back. Only `delete` and `link` mark anything, and only `finish` removes what an earlier call marked.
- **Cascades.** A cascade marks a child exactly when it marks one of the child's owners and leaves it no live one. An orphaning delete marks only the resource that you named, and nothing is in orphan mode unless you asked for that. An accepted `link` starts a cascade from the child exactly when it has no live owner, and a new one is in a foreground or background deletion.
- **Order.** In a foreground deletion, a parent is removed only after each of its blocking children has been spared or removed, even one that joined later. If one call removes both, it lists the child first.
- **Work.** A call's `marked`, `removals` and `cleanups` are exactly what it marked, removed and made due, each once. No cleanup is due for a live resource, and no attempt is handed out twice, or while a child blocks its resource.
- **Protection.** A protected resource is always live, and only `protect` and `unprotect` change which are protected. A `delete` or `link` that's otherwise allowed is refused exactly when it would mark one.
- **Cycles.** No resource owns itself, directly or through others, and a `link` is refused as a cycle only if it would make one.
- **Stuck deletions.** Every marked resource has a cleanup that's due, or waits for a descendant that has one, and its explanation names that cleanup. An explanation's `blockers` are exactly the resource and all that it waits for, with the holds, failures and children of each.
- **Failures.** Failing, retrying, parking and resuming change no hold, mark or link, and leave every due cleanup due. A failure only counts if it names the running attempt. It then parks that cleanup or sets its retry time just as the policy says, always later than the report's time. `resume` changes just the waiting and parked cleanups in the explanation, as NOTES.md describes. Only these calls, and the success that ends it, change a due cleanup's state.
- **Retries.** Only `take_retries` starts another attempt, and only after the last one was reported as failed. It gives every retry whose time has come and that isn't held back, up to the maximum, and no others. They come in order of time, then oldest resource, then hold name. `next_retry_time()` is the earliest time of those that aren't held back, and is none only if there are none.
- **Refusals and repeats.** A refused call changes nothing, and a call that changes the registry is refused only for the reasons given here and in NOTES.md. A repeated `delete`, `finish` or `report_failure` returns no work and changes nothing, except that foreground replaces background. `add` never panics, even if a saved registry has used up its ids.
- **Reading.** `pending_cleanups`, `failures`, `unfinished`, `holds`, `owners` and `children` leave nothing out, and list nothing that isn't so. `status` and `is_protected` are right for every id that has been given out. No two resources have the same name, and `find` returns the one that has it.
- **Saves.** Converting a registry to or from the `SavedRegistry` that's written loses nothing.

## What's only tested
These are tested by examples, by comparing generated histories with a plain model, and on large registries.
- Every call returns, and does so quickly.
- A background deletion, and a child that joins one, stay in the background unless a foreground one reaches them.
- A refused call fails with the right problem, and names the right protected resource. Only the rule for cycles, above, is proved.
- If one `link` names an owner twice, the last entry counts.
- Explanations and problems escape every name, hold and reason, and a quoted one reads back as JSON. The two functions that escape are proved to leave none of their list of characters raw, but that list, and that all text goes through them, are only tested.
- An explanation's text and its `chain_to` are right, and its lists have no repeats and put the nearest blockers first.
- The lists under **Reading** come in the right order, and `failures`, `unfinished`, `holds` and `children` have no repeats.
- Writing a save as JSON or bytes and reading it back loses nothing, and a load accepts whatever this version or an earlier one saved.

A few things are checked on every call instead: some lookups of a stored id or hold, and that the numbers which order the resources stay in range. Each load also checks the order that the `graph` library gives to show that there's no cycle. These would panic on a bug in this package or in that library.
