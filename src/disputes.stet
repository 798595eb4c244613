// Conflicts in which the vendor and the client changed the same thing in different ways. The client
// settles most of them by choosing a side.
import json { Json }
import ./diagram { Link }

pub type Side = vendor | client

pub fn Side.other(self) -> Side {
  if self is :vendor { :client } else { :vendor }
}

pub type Choices = Map<Text, Side>  // by the dispute's id

pub type Kind = start | transition | label | name | addition | removal

pub data Subject { kind: Kind, step: Text? = none, label: Text? = none }

// `vendor` and `client` say in words what each of them did. If no choice settles it, `advice` says
// what will.
pub data Dispute { id: Text, subject: Subject, vendor: Text, client: Text, advice: Text? = none }
pub Dispute is Json

pub fn link_subject(link: Link) -> Subject {
  :transition(transition) = link else return Subject { kind: :start }
  Subject { kind: :transition, step: transition.from, label: transition.label }
}

// Such as "transition:pay:paid". A step's id has no colon, so no two subjects share one.
fn Subject.id(self) -> Text {
  var id: Text = @kind.name
  if @step is some(step) { id.add(":{step}") }
  if @label is some(label) { id.add(":{label}") }
  id
}

pub data Referee { choices: Choices, unsettled: List<Dispute> = [] }

// Until the client has chosen, the draft keeps their side.
pub fn Referee.winner(self, subject: Subject) -> Side { @choices.get(subject.id()) else :client }

// Returns the winner, and records the dispute if the client hasn't chosen.
pub fn Referee.decide(edit self, subject: Subject, vendor: Str, client: Str) -> Side {
  id = subject.id()
  if not @choices.has(id) { @unsettled.push(Dispute { id, subject, vendor, client }) }
  @winner(subject)
}

// Records a dispute that no choice settles, whatever the client has chosen.
pub fn Referee.refuse(edit self, subject: Subject, vendor: Str, client: Str, advice: Str) {
  @unsettled.push(Dispute { id: subject.id(), subject, vendor, client, advice })
}
