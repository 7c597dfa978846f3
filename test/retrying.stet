// Fails and retries many cleanups, and fails if a call looks through all of them.

import deletion { Id, Owner, Registry }
import ../tests/forms { Form }
import ./support/trial { Trial, insist }

const size = 200_000

// A shape takes a second or two, or else many minutes. The first limit is a requirement.
table Shape      | time_limit: Duration {
  many_files     | 10s
  many_held_back | 60s
  many_holds     | 60s
  parked_chain   | 60s
}

// Adds a file that has the hold erase to an owner, which may be being deleted.
fn add_file(edit registry: Registry, name: Str, owner: Id) -> Id {
  file = registry.add(name, holds: ["erase"])
  _ = registry.link(file, [Owner { id: owner }])
  file
}

fn delete_and_fail(edit registry: Registry, id: Id) {
  work = registry.delete(id, :foreground)
  for cleanup in work.cleanups { registry.report_failure(cleanup, "down", 0) }
}

fn retry_many_files(edit registry: Registry) {
  project = registry.add("project")
  files = List.filled_by(size, n => add_file(edit registry, "file {n}", project))
  delete_and_fail(edit registry, project)

  var batches = 0, removed = List<Id>()
  while registry.next_retry_time() is not none {
    batches += 1
    retries = registry.take_retries(10, 100)
    for retry in retries {
      removed.append(registry.finish(retry).removals.map(each => each.id))
    }
  }

  insist(batches == size / 100 and removed == files + [project], "the wrong removals")
}

// The retries that are held back all have earlier times than the one that's asked for.
fn pass_many_held_back(edit registry: Registry) {
  for n in 0..size {
    project = registry.add("project {n}", holds: ["bill"])
    delete_and_fail(edit registry, project)
    _ = add_file(edit registry, "file {n}", project)
  }

  for n in 0..size {
    erase = registry.delete(registry.add("log {n}", holds: ["erase"]), :foreground).cleanups[0]
    registry.report_failure(erase, "down", 5)
    insist(registry.next_retry_time() == 15, "the wrong time")
    insist(registry.take_retries(15, 100).size == 1, "the wrong retries")
  }
}

// Each late child holds back all of the project's retries, and lets them go again.
fn hold_back_many_holds(edit registry: Registry) {
  holds = List.filled_by(size, n => "hold {n}")
  project = registry.add("project", holds: holds.map(hold => hold[..]))
  delete_and_fail(edit registry, project)
  insist("{registry.explain(project)}".count("retry at 10") == size, "the wrong explanation")
  registry.resume(project, 5)

  for n in 0..size {
    file = registry.add("file {n}", holds: ["erase"])
    erase = registry.link(file, [Owner { id: project }]).cleanups[0]
    insist(registry.next_retry_time() is none, "a retry that should be held back")
    _ = registry.finish(erase)
    insist(registry.take_retries(5, 1).size == 1, "the wrong retries")
  }
}

fn resume_parked_chain(edit registry: Registry) {
  root = registry.add("root", holds: ["erase"])
  var parent = root, erase = registry.delete(root, :foreground).cleanups[0]
  for n in 0..size {
    registry.report_failure(erase, "denied", 0, is_permanent: true)
    child = registry.add("folder {n}", holds: ["erase"])
    erase = registry.link(child, [Owner { id: parent }]).cleanups[0]
    parent = child
  }

  registry = Form.json.reload(registry)
  registry.resume(root, 7)
  registry = Form.bytes.reload(registry)
  insist(
    registry.failures().count(each => each.outlook == :held_back) == size,
    "the wrong failures",
  )

  _ = registry.finish(erase)
  while registry.take_retries(7, 100) is [retry] { _ = registry.finish(retry) }
  insist(registry.status(root) == :removed, "an unfinished deletion")
}

fn main() {
  for shape in Shape.all {
    trial = Trial.new("{size} failures, {shape.name}", shape.time_limit)
    var registry = Registry.new()
    match shape {
      :many_files => retry_many_files(edit registry)
      :many_held_back => pass_many_held_back(edit registry)
      :many_holds => hold_back_many_holds(edit registry)
      :parked_chain => resume_parked_chain(edit registry)
    }

    trial.end()
  }
}
