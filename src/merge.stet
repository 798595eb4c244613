// A three-way merge of diagrams. It proposes a draft, whose paths are for others to check.
//
// The first four passes rewrite the three diagrams, so that the sides agree wherever their changes
// can be combined. The last two build the draft.
//
// 1. `align_labels` gives each relabeled transition one label in all three.
// 2. `carry_insertions` moves the steps that were inserted after one that's cut out.
// 3. `settle_removals` undoes the removal of each step that's to stay.
// 4. `chain_insertions` joins up both sides' changes to a link, if one inserted steps on it.
// 5. `combine` takes each part from whichever side changed it.
// 6. `give_late_labels` gives out the new labels that the first pass had to hold back.
part merge/additions
part merge/combining
part merge/insertions
part merge/labels
part merge/promises
part merge/removals

import ./changes { Insertion }
import ./diagram { Diagram, Label, Link, Step, StepId, Transition, new_steps }
import ./disputes { Choices, Dispute, Referee, Side, Subject }
import ./merge/cuts { Cut, CutLink, Removals }
import ./paths
import ./relabels { Relabel, is_relabel }

// `base` is the revision of the standard that both the vendor and the client changed.
pub data Sides { base: Diagram, vendor: Diagram, client: Diagram }

pub data Draft { diagram: Diagram, disputes: List<Dispute> }

pub fn merge(take sides: Sides, mandatory: Set<StepId>, choices: Choices) -> Draft {
  // No step that the client added is lost, whatever is chosen.
  claim every id, _ in old sides.client.steps {
    (old sides.base).steps.has(id) or result.diagram.steps.has(id)
  }

  // Whatever else is in dispute, a change that only one side made comes through.
  claim every id: StepId {
    if (old sides).is_kept(id) { (old sides).takes_step_changes(id, result.diagram) }
  }

  claim every link: Link {
    if (old sides).has_kept_ends(link) and not (old sides).is_relabeled(link) {
      (old sides).takes_link_change(link, result.diagram)
    }
  }

  claim (old sides).has_vendors_steps(result.diagram)

  // The client's step stays on its link even if the vendor redirects or removes that.
  claim every link: Link {
    if (old sides).has_kept_ends(link)
        and not (old sides).is_relabeled(link)
        and (old sides).has_only_clients_step(link)
        and never_picks_vendor(choices) {
      result.diagram.target(link) == (old sides).client.target(link)
    }
  }

  given = copy sides
  var referee = Referee { choices }
  late_labels = sides.align_labels(edit referee)
  sides.carry_insertions(remover: :vendor, staying: mandatory, unaligned: given)
  sides.carry_insertions(remover: :client, staying: Set(), unaligned: given)
  sides.settle_removals(mandatory, edit referee)
  spec settled = sides
  prove keeps_steps(given, settled)
  prove every link: Link {
    if given.has_kept_ends(link) and not given.is_relabeled(link) {
      keeps_link(given, settled, link) and settled.has_kept_source(link)
    }
  }

  sides.chain_insertions()
  prove keeps_steps(given, sides) and identical(referee.choices, choices)
  var diagram = sides.combine(given.clashing_ids(), edit referee)
  give_late_labels(edit diagram, late_labels)
  Draft { diagram, disputes: referee.unsettled }
}

fn Sides.of(self, side: Side) -> edit Diagram {
  match side {
    :vendor => @vendor
    :client => @client
  }
}

// The side whose value goes into the merge, or none if they changed it in different ways.
fn changed_side<T: Equal>(base: T, vendor: T, client: T) -> Side? {
  if vendor == base or vendor == client { :client } else if client == base { :vendor } else { none }
}
