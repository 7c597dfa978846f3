# deletion
A Stet package that carries owned resources through marking, cleanup and final removal. You register resources, their owners and their cleanup holds, and then request deletions and report finished cleanups. It tells you which cleanups to run, which records to remove, and what a stuck deletion is waiting for. It does no input or output of its own.

Add it to your project with `stet add PATH/TO/THIS/FOLDER local/deletion`.

```stet
import local/deletion { Owner, Registry }

fn main() {
  var registry = Registry.new()
  project = registry.add("project", holds: ["close-billing"])
  file = registry.add("file", holds: ["erase-blob"])
  _ = registry.link(file, [Owner { id: project }])  // A link to live owners returns no work.

  first = registry.delete(project, :foreground)
  Console.print("{registry.explain(project)}")

  var queue = Deque.of([first])
  while queue.pop_front() is some(work) {
    for resource in work.removals { Console.print("remove {resource.name}") }
    for cleanup in work.cleanups {
      Console.print("run {cleanup.hold}")
      queue.push_back(registry.finish(cleanup))  // Only report one that has succeeded.
    }
  }
}
```
```text
project waits for file, then cleanup close-billing
file waits for cleanup erase-blob
run erase-blob
remove file
run close-billing
remove project
```
demo/main.stet is a longer example, with a shared child, a failed cleanup and a child that appears midway.

## The calls
| Call | What it does |
|-|-|
| `add(name, holds)`, `find(name)` | Registers a resource and returns its id, or looks one up. Ids are never reused. A name that's in use is refused, and is free again after a removal. |
| `add_hold(id, hold)`, `drop_hold(id, hold)` | Changes a live resource's holds. |
| `link(child, owners)`, `unlink(child, owner)` | Changes a live child's owners. A link is blocking unless it says `is_blocking: false`. Cycles are refused. |
| `delete(id, mode)` | Marks a resource, and whatever goes with it. |
| `finish(cleanup)` | Reports that a cleanup has succeeded. It's safe to report one twice. |
| `pending_cleanups()` | Lists the cleanups that were handed out and aren't finished, for retries. |
| `explain(id)` | Lists the resources and holds that a deletion waits for. Print it, read its `blockers`, or get the `chain_to` one of them. The chain to any other resource is empty. |
| `unfinished()` | Lists everything that's marked, including what a background delete left behind. |
| `status(id)`, `holds(id)`, `owners(id)`, `children(id)` | Reads one resource. |

`delete`, `finish` and `link` return `Work`: the resources that were `marked`, the `removals` to make, and then the `cleanups` to run. Make the removals in the order that you get them, within a call and from one call to the next. A refused call fails with a `Problem`.

| Mode | Children with no other live owner | The resource's own cleanups and removal |
|-|-|-|
| `:foreground` | are deleted, in the foreground too | wait until its marked, blocking children are gone |
| `:background` | are deleted | don't wait |
| `:orphan` | stay | don't wait |

**A child that appears midway** is added and linked like any other. If it has no live owner, it joins its owner's foreground or background deletion, and `link` returns the work for that. So pass all of its owners in one call. If an owner has already been removed, `link` fails with `:removed` and that owner's id, and makes none of the links. Link the child again to its other owners, since one of them may still need it. If it has no others, you can `delete` it to run its cleanups.

**To survive a restart,** save the registry with `json.encode(registry)` or `bytes.encode(registry)`. A removal is handed out only once, so remove the records in the same transaction as that save. Run a call's cleanups only once that save is done, or a crash could bring a resource back as live after they've run. After loading, run `pending_cleanups()`. A cleanup may then run twice, so make that harmless. Load JSON with `json.decode_strict<Registry>`, since `json.decode` skips a misspelled `mode` field, and a resource with no mode is live.

A deletion takes time in proportion to the resources and links that it touches. A link's search for a cycle takes time in proportion to the links above its owners or those below the child, whichever are fewer. `pending_cleanups()` and `unfinished()` look at every resource, so don't call them after each report. Building, deleting, explaining, saving and loading a million resources took 5 to 10 seconds in all, depending on their shape, and about 2 GB at its peak.

## What's proved
These hold for every call that returns, on a new registry or a loaded one. A cleanup is *due* from when it's handed out until you report it.

**Holds and marks**
- No resource is removed while it has a hold. A hold only goes when you drop it from a live resource, or report its cleanup once that's due.
- A marked resource never becomes live again, and a removed one never comes back.
- A cascade takes a child exactly when it takes one of the child's owners and none of them survives. An orphaning delete takes only the resource that you named. `link` marks a child exactly when it has no live owner, and a new one is being deleted along with its children. No other call marks anything, and nothing is in orphan mode unless you asked for that.
- A call's `marked` and `removals` are exactly the resources that it marked and removed, each once, with the right names.

**Order**
- When a resource in a foreground deletion is removed, each of its blocking children has been spared or removed. Those removed by the same call come earlier in its removals. That includes whatever a `link` or a background `delete` adds to an earlier foreground deletion and removes at once.
- Only `finish` removes a resource that was marked before the call.

**Cleanups, and stuck deletions**
- A call's `cleanups` are exactly those that it made due, and `pending_cleanups()` is exactly those that are due. Neither lists one twice, and no call's `cleanups` repeat an earlier call's.
- No cleanup is due for a live resource. None is handed out while its resource is waiting for a blocking child.
- No resource owns itself, directly or through others.
- Every marked resource has a cleanup that's due, or waits for a descendant that has one. Its explanation names that cleanup.
- An explanation's `blockers` are the resource and all that it waits for, and nothing else. Each has exactly its due cleanups as `running`, its other holds as `queued`, and the children that it waits for.

**Refusals, repeats and restarts**
- A refused call changes nothing. The calls that change the registry are refused only for the reasons given here and in NOTES.md. For instance, `link` accepts any owners that are still there for a live child, unless that would make a cycle.
- A repeated `delete` or `finish` returns no work and changes nothing, except that foreground replaces background.
- `unfinished`, `holds`, `owners` and `children` leave nothing out, and list nothing that isn't so.
- No two resources have the same name, and `find` returns the one that has it.
- `add` never panics, even if a saved registry has used up its ids.
- Turning a registry into a `SavedRegistry`, or one of those into a registry, keeps the last id, and each resource with its name, mode, holds, due cleanups and owners, and which links are blocking.

## What's only tested
These are tested by examples, by comparing generated histories with a plain model, and on large registries.
- That every call returns, and does so quickly.
- That a background deletion, and a child that joins one, stay in the background unless a foreground one reaches them.
- Which `Problem` a refused call fails with.
- An explanation's text, `chain_to`, and that its lists have no repeats and put the nearest blockers first.
- The order of `pending_cleanups`, `unfinished`, `holds`, `owners` and `children`, and that `unfinished`, `holds` and `children` have no repeats.
- The JSON and the bytes themselves, and that whatever was saved is accepted by a load.

## What's checked at run time
Some lookups of a stored id are checked on every call. Each load also checks the order that the `graph` library gives to show that there's no cycle. These would panic on a bug in this package or in that library.
