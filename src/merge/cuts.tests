// The merge's own tests show what comes of each verdict.
import ../sketches { sketch }

// The verdict on `pack`, when the remover is left with this step and the other side weighs after
// it.
fn verdict_with(pay: Str) -> Text {
  (kept, wrap) = ("hold: freed>ship; ship.", "wrap: on>pack loose>ship")
  start = "pay: card>pack cash>pack bulk>wrap odd>hold"
  base = sketch("{start}; {wrap}; pack: packed>ship; {kept}")
  other = sketch("{start}; {wrap}; pack: packed>weigh; weigh: ok>ship; {kept}")
  (remover, staying) = (sketch("pay: {pay} odd>hold; count: ok>ship; {kept}"), Set<StepId>())
  removals = Removals {
    base,
    remover,
    other,
    unaligned_base: base,
    unaligned_remover: remover,
    staying,
  }

  match removals.verdict_on("pack", "ship") {
    :carried(links) => "carried on {links.size}"
    :not_cut_out => "not_cut_out"
    :in_doubt(doubt) => doubt.name
  }
}

test verdict_with {
  "card>ship"            => "carried on 1"
  "card>ship cash>count" => "carried on 2"
  "card>count"           => "not_cut_out"
  "card>ship notes>ship" => "has_new_label"
  "card>ship cash>hold"  => "goes_by_old_step"
  "card>ship bulk>ship"  => "came_by_other_removal"
}
