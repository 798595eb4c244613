// Runs the built server on the largest diagrams that it accepts, with nearly every transition
// changed, and kills it in the middle of a rollout.
import exec
import json { Json }
import random
import /src/diagram { Diagram }
import ./harness {
  Preview, Workflow, changes_at, check, customize, diagram_of, ending, first_marked, mark_count,
  marks, publish, sign_in, start, stop, wait_for_revision,
}

const loop_size = first_marked  // The loop has every step before the marked ones.

// 250 steps and 1,000 transitions. The marked steps are side exits from one tangled loop, so no
// search is cut short, and another seed points most transitions elsewhere without going around any.
fn tangle(seed: Int) -> Diagram {
  var rng = random.new(seed)
  var ends = List.filled_by(loop_size, i => (i, (i + 1) % loop_size))
  for i in 0..mark_count {
    ends.extend([(i, first_marked + i), (first_marked + i, ending)])
  }

  while ends.size < 1_000 { ends.push((ends.size % loop_size, rng.below(loop_size))) }
  diagram_of(ends)
}

data Applied is Json { workflow: Workflow }

fn main() {
  var server = start()
  (vendor, ann) = (sign_in("/login", "vendor"), sign_in("/join", "ann"))
  publish(vendor, tangle(1))
  _ = ann.post_json<Workflow>("/workflow", "\{}")
  customize(ann, 1, tangle(1), marks())

  // The rollout is on the disk, and goes on after a crash.
  publish(vendor, tangle(2))
  _ = exec.stop(server, :kill, 0s)
  server = start()
  wait_for_revision(ann, 2)
  check(ann.get_json<Workflow>("/workflow").diagram == tangle(2), "the merge is wrong")
  check(changes_at(ann, "/revisions/2").size > 600, "changes are missing")

  // Now both change nearly every transition, and Ann takes the vendor's side in each dispute.
  customize(ann, 3, tangle(3), marks())
  check(changes_at(ann, "/workflow/customizations").size > 600, "edits are missing")
  publish(vendor, tangle(4))
  preview = ann.get_json<Preview>("/workflow/upgrade")
  check(preview.disputes.size > 600, "disputes are missing")
  choices = Map.of(preview.disputes, dispute => (dispute.id, "vendor"))
  body = json.object().put("revision", 3).put("version", preview.version).put("choices", choices)
  check(
    ann.post_json<Applied>("/workflow/upgrade", body.finish()).workflow.revision == 3,
    "it's blocked",
  )

  check(changes_at(ann, "/workflow/versions/5").size > 600, "the history lacks changes")
  stop(server)
}
