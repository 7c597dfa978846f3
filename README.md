# deletion
A Stet package that carries owned resources through marking, cleanup and final removal. You register resources, their owners and their cleanup holds, and then request deletions and report how their cleanups went. It tells you which cleanups to run, when to retry those that failed, which records to remove, and what a stuck deletion is waiting for. It does no input or output of its own.

Add it to your project with `stet add PATH/TO/THIS/FOLDER local/deletion`.

```stet
import local/deletion { Owner, Registry }

fn main() {
  var registry = Registry.new()
  project = registry.add("project", holds: ["close-billing"])
  file = registry.add("file", holds: ["erase-blob"])
  _ = registry.link(file, [Owner { id: project }])  // A link to live owners returns no work.

  first = registry.delete(project, :foreground)
  Console.print("{registry.explain(project)}")

  var queue = Deque.of([first])
  while queue.pop_front() is some(work) {
    for resource in work.removals { Console.print("remove {resource.name}") }
    for cleanup in work.cleanups {
      Console.print("run {cleanup.hold}")
      queue.push_back(registry.finish(cleanup))  // Only report one that has succeeded.
    }
  }
}
```
```text
project waits for file, then cleanup close-billing
file waits for cleanup erase-blob
run erase-blob
remove file
run close-billing
remove project
```
demo/main.stet is a longer example, with a shared child, a failed cleanup and a child that appears midway.

## The calls
| Call | What it does |
|-|-|
| `add(name, holds)`, `find(name)` | Registers a resource and returns its id, or looks one up. Save before you keep or show an id, or after a crash it may stand for another resource (see below). A name that's in use is refused, and is free again after a removal. |
| `add_hold(id, hold)`, `drop_hold(id, hold)` | Changes a live resource's holds. |
| `link(child, owners)`, `unlink(child, owner)` | Changes a live child's owners. A link is blocking unless it says `is_blocking: false`. Cycles are refused. |
| `protect(id)`, `unprotect(id)`, `is_protected(id)` | Sets or lifts a live resource's protection, or reads it. |
| `delete(id, mode)` | Marks a resource, and whatever goes with it, unless any of that is protected. |
| `finish(cleanup)` | Reports that a cleanup has succeeded, whatever attempt it names, and even if it's waiting or parked. It's safe to report one twice. |
| `report_failure(cleanup, reason, now, is_permanent)` | Reports that an attempt has failed. The hold stays, and the cleanup waits for a retry or is parked. It's safe to report one twice. |
| `take_retries(now, maximum)`, `next_retry_time()` | Hands out the retries whose time has come, earliest first, or says when the next one is. |
| `resume(id, now)` | Makes the waiting and parked cleanups in a deletion's explanation ready by `now`, and clears their counts of failures. |
| `policy`, `set_policy(policy)` | Reads or sets the first wait, the longest wait and the limit, which are 10, 600 and 8 by default. |
| `failures()` | Lists the latest failure of each unfinished cleanup that has had one. |
| `pending_cleanups()` | Lists the attempts that are running: they were handed out, and nothing has been reported since. |
| `explain(id)` | Lists the resources and holds that a deletion waits for. Print it, read its `blockers`, or get the `chain_to` one of them. The chain to any other resource is empty. |
| `unfinished()` | Lists everything that's marked, including what a background delete left behind. |
| `status(id)`, `holds(id)`, `owners(id)`, `children(id)` | Reads one resource. |

`delete`, `finish` and `link` return `Work`: the resources that were `marked`, the `removals` to make, and then the `cleanups` to run. Make the removals in the order that you get them, within a call and from one call to the next. A refused call fails with a `Problem`, or with a `RetryProblem` for a bad policy, or a retry time or attempt number that's too large.

| Mode | Children with no other live owner | The resource's own cleanups and removal |
|-|-|-|
| `:foreground` | are deleted, in the foreground too | wait until its marked, blocking children are gone |
| `:background` | are deleted | don't wait |
| `:orphan` | stay | don't wait |

**A child that appears midway** is added and linked like any other. If it has no live owner, it joins its owner's foreground or background deletion, and `link` returns the work for that. So pass all of its owners in one call. If an owner has already been removed, `link` fails with `:removed` and that owner's id, and makes none of the links. Link the child again to its other owners, since one of them may still need it. If it has no others, you can `delete` it to run its cleanups.

**To guard against a mistaken delete,** `protect` the resource. Until you `unprotect` it, any call that would mark it fails with `:protected` and that resource, and changes nothing. That covers deleting it in any mode, a cascade that would take its last live owner, and a `link` that would bring it into a deletion that's under way. To delete its owner and keep it, unlink it, give it another live owner, or use `:orphan`. Protection isn't a hold, and children don't inherit it, so they can still be deleted.

```stet
registry.protect(file)
_ = registry.delete(project, :foreground) catch problem { Console.print("{problem}") }
```
```text
file is protected
```

**When a cleanup fails,** report it with the time, in whole seconds. Its wait begins at the policy's first wait, and doubles with each further failure, up to the longest. If the failure is permanent, or the count of failures reaches the limit, it's *parked* until you `resume` it or report its success. Only `take_retries` hands out a retry, so call it at `next_retry_time()`. Ask for that time again after each call that changes the registry: a resource's retries are *held back* while it waits for a blocking child, and the `finish` that lets them go doesn't hand them out.

```stet
registry.report_failure(cleanup, "disk full", 100)
Console.print("{registry.explain(file)}")
retries = registry.take_retries(110, 100)  // This is the same cleanup, with `attempt: 2`.
```
```text
file waits for cleanup erase-blob (attempt 1 failed: "disk full"; retry at 110)
```
The ending may also be `held back`, `parked` or `attempt 2 running`. A blocker's `failures` has the same as data. Its `running` has every hold whose cleanup has been handed out and not finished, so look in `failures` to see which are waiting or parked.

**If a worker dies,** its deletion waits until you time the attempt out. The package can't tell a dead worker from a slow one, so an attempt is running until you report on it. Until then it isn't retried, `resume` passes over it, and it adds nothing to `failures()`. So give each attempt a deadline when you start it, including those that you run again after a restart, and report a failure once that has passed. It counts toward the policy's limit like any other, and does nothing if the attempt has been reported meanwhile.

```stet
cleanup = registry.delete(file, :foreground).cleanups[0]  // You start it at 0, and allow it 300.
registry.report_failure(cleanup, "timed out", 300)        // Now `next_retry_time()` is 310.
retries = registry.take_retries(310, 100)                 // Run this, which is attempt 2.
```
Timing an attempt out doesn't stop it. **The old attempt may still be running** beside its retry, and even after the resource is removed and its name is used again. Its late report can't touch the new resource, but its work can: one that erases by name would erase the new one's data. So stop the old worker first, or have cleanups act on something that's never used again, such as a storage key of each resource's own.

**Explanations and problems are safe to print,** even if their text came from outside. They print a reason as a JSON string, and so too a name or a hold that's empty, or has a space, a comma, a double quote or a control character. Beyond what JSON escapes, these appear as `\u` and four lower-case hex digits, and a name or a hold that has one is quoted: U+007F to U+009F, U+061C, U+200E, U+200F, U+2028 to U+202E, U+2066 to U+2069 and U+FEFF. The text that you get as data, such as `resource.name`, and both saved forms keep the original, so escape it if you print it yourself.

**To survive a restart,** save the registry with `json.encode(registry)` or `bytes.encode(registry)`. A removal is handed out only once, so remove the records in the same transaction as that save. Run a call's cleanups or retries only once that save is done, or a crash could bring a resource back as live after they've run. After loading, run `pending_cleanups()`. A cleanup may then run twice, so make that harmless. Load JSON with `json.decode_strict<Registry>`, since `json.decode` skips a misspelled `mode` or `protected` field, which would leave a resource live or unprotected. A save from before retries loads with the default policy, and its due cleanups running as attempt 1. One from before protection loads with nothing protected. Those older versions can't be relied on to read a new save, and their `json.decode` would silently drop its protection.

**Save before you keep or show an id.** An id stays good after a load only if that save was made after its resource was added. Such an id is never given out again, even once its resource is removed. But a save can't tell what happened after it, so a later id is unknown at first, and then goes to another resource, which any call with that id would reach. The limit covers reports too, since a cleanup carries its resource's id: `finish` and `report_failure` take a report about a lost resource for the new one's, if the name and the hold match as well.

A deletion takes time in proportion to the resources and links that it touches, however many are protected. One that's refused for a protected descendant goes through all that it would have marked. `pending_cleanups()` and `unfinished()` look at every resource, so don't call them after each report. Building, deleting, explaining, saving and loading a million resources took 5 to 10 seconds in all, depending on their shape, and about 2 GB at its peak.

**Link in any order.** The registry keeps an order in which owners come before their children, starting from the order that you add them in. A `link` that agrees with it takes no longer in a deep graph than in a shallow one. That includes repeating a link, or changing whether it's blocking. Any other `link` searches for a cycle, and moves the resources that are in its way. At worst, that takes time in proportion to the links above its owners or those below the child, whichever are fewer, times a logarithm. It's usually far less, because later links keep the benefit of each move. Daily runs of 100,000 datasets with two owners each took 0.2 seconds when added by date and linked out of order, and 1 to 2 seconds when both were at random. A million took 14 seconds at random.

Two things can pay that worst cost every time: a link that's refused for a long cycle, and reversing which of two large groups owns the other. Among 100,000 resources, each such call took up to about a tenth of a second.

`next_retry_time()` reads the front of a sorted queue, and each failure or retry takes a few changes to it, however many are waiting or held back. `resume` takes time in proportion to the explanation, and `failures()` sorts all the failures. Deleting 200,000 files, failing each one's cleanup and retrying them 100 at a time took about a second.

## What's proved
These hold for every call that returns, on a new registry or a loaded one. A cleanup is *due* from when it's handed out until you report its success, even while it's waiting for a retry or parked.

**Holds and marks**
- No resource is removed while it has a hold. A hold only goes when you drop it from a live resource, or report its cleanup's success once that's due.
- A marked resource never becomes live again, and a removed one never comes back.
- A cascade marks a child exactly when it marks one of the child's owners and leaves it no live one. An owner that's being deleted in orphan mode isn't live.
- An orphaning delete marks only the resource that you named, and nothing is in orphan mode unless you asked for that.
- An accepted `link` marks the child exactly when it has no live owner, and one of its new owners is in a foreground or background deletion. That cascades like a `delete`. No other call marks anything.
- A call's `marked` and `removals` are exactly the resources that it marked and removed, each once, with the right names.

**Protection**
- A protected resource is always live, so it's never marked or removed.
- Only `protect` and `unprotect` change protection, and only that of the resource that you named. They change no hold, mark or link, and are accepted exactly when it's live. A new resource isn't protected.
- `is_protected` says whether a resource is protected, for every id that has been given out.
- A `delete` or `link` that's otherwise allowed is refused exactly when one of the resources that it would mark is protected.

**Order**
- In a foreground deletion, a parent is removed only after each of its blocking children has been spared or removed. If one call removes both, it lists the child first. This also holds for resources that join the deletion later.
- Only `delete`, `link` and `finish` remove anything, and only `finish` removes a resource that was marked before the call.

**Cleanups, and stuck deletions**
- A call's `cleanups` are exactly those that it made due, each as attempt 1, and `pending_cleanups()` is exactly those that are running, with their current attempts. Neither lists one twice, and no call's `cleanups` repeat an earlier call's.
- No cleanup is due for a live resource.
- No attempt is handed out while its resource is waiting for a blocking child. But one that was already running when the wait began stays in `pending_cleanups()`, so it can run again after a restart, before that child is gone.
- No resource owns itself, directly or through others, and a `link` is refused as a cycle only if it would make one.
- Every marked resource has a cleanup that's due, or waits for a descendant that has one. Its explanation names that cleanup.
- An explanation's `blockers` are the resource and all that it waits for, and nothing else. For each one, `running` is its due cleanups, `queued` is its other holds, `failures` is its cleanups' latest failures, and `children` is those that it waits for.

**Failures and retries**
- Failing, retrying, parking and resuming change no hold, mark or link, and leave every due cleanup due. No other call changes a cleanup's state, apart from the success that ends it.
- A failure only counts if it names the attempt that's running. It then parks the cleanup or sets its retry time just as the policy says, always later than the report's time, and changes no other cleanup. Setting the policy changes nothing else.
- Only `take_retries` starts another attempt. Each is numbered one after the last, which has been reported as failed, so none is handed out twice. None is early or held back.
- Retries come in order of time, then oldest resource, then hold name. You get every one whose time has come and that isn't held back, up to the maximum.
- `next_retry_time()` is the earliest time of a waiting cleanup that isn't held back, and is none only if there's no such cleanup.
- `resume` changes just the waiting and parked cleanups of the resource and all that it waits for. Each then waits for the given time, or its own if earlier, with a count of zero and the same attempt number.
- `failures()` has the latest failure of every unfinished cleanup that has had one, with what has become of it, and nothing else.

**Refusals, repeats and restarts**
- A refused call changes nothing. The calls that change the registry are refused only for the reasons given here and in NOTES.md. For instance, `link` accepts any owners that are still there for a live child, unless that would make a cycle or mark a protected resource.
- A repeated `delete` or `finish` returns no work and changes nothing, except that foreground replaces background. A repeated `report_failure` changes nothing.
- `unfinished`, `holds`, `owners` and `children` leave nothing out, and list nothing that isn't so.
- No two resources have the same name, and `find` returns the one that has it.
- `add` never panics, even if a saved registry has used up its ids.
- Saving and loading go through a `SavedRegistry`, and converting to or from one loses nothing. It keeps each resource's name, mode, holds, due cleanups, links and protection, each cleanup's latest failure, the policy and the last id. Writing it as JSON or bytes, and reading that back, is only tested.

## What's only tested
These are tested by examples, by comparing generated histories with a plain model, and on large registries.
- That every call returns, and does so quickly.
- That a background deletion, and a child that joins one, stay in the background unless a foreground one reaches them.
- Which `Problem` or `RetryProblem` a refused call fails with, beyond the rule for cycles above, and which protected resource it names.
- That explanations and problems escape every name, hold and reason, and that a quoted one reads back as JSON. The two functions that escape are proved to leave none of their list of characters raw, but that list, and that all text goes through them, are only tested.
- An explanation's text, `chain_to`, and that its lists have no repeats and put the nearest blockers first.
- The order of `pending_cleanups`, `failures`, `unfinished`, `holds`, `owners` and `children`, and that `failures`, `unfinished`, `holds` and `children` have no repeats.
- That a load accepts whatever was saved, by this version or an earlier one.

## What's checked at run time
Some lookups of a stored id or hold are checked on every call, as is that the numbers which order the resources stay in range. Each load also checks the order that the `graph` library gives to show that there's no cycle. These would panic on a bug in this package or in that library.
