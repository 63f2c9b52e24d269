// What the maître d' says, and why a request was refused. The line under the picture shows both,
// and the receipt shows a refusal too.
import ../refusal { NoHint, Refusal }
import ../rules/hint { Hint }
import ../rules/look_back { CannotLookBack }

pub fn whisper(hint: Hint) -> Text {
  moments = hint.moves.size.with_noun("moment", "moments")
  "“Psst. You can serve {hint.served} of 3 tables, in {moments}.{doubt(hint.is_cut_short)}”"
}

fn apology(no_hint: NoHint) -> Text {
  missing = match no_hint.stakes {
    :tips => "better in {no_hint.moments_left.with_noun("moment", "moments")}"
    :takings(_) => "worth the moments"
  }

  fee = if no_hint.spares_fee { ", and asks no fee" } else { "" }
  "The maître d’ sees nothing {missing}{fee}.{doubt(no_hint.is_cut_short)}"
}

// What he adds to his advice, if he gave up before he had tried everything.
table doubt(is_cut_short: Bool) -> Str {
  true  => " There may be a better plan, so it's worth rewinding and asking again."
  false => ""
}

pub fn refused(why: Refusal) -> Text {
  match why {
    :barred => "The dice are in the way."
    :too_far(moments, moments_left) => "That takes {moments} moments, and you have {moments_left}."
    :no_hint(no_hint) => apology(no_hint)
    :no_look_back(course, reason) =>
      "{course.title} can't be looked back at, since {explain(reason)}."
  }
}

table explain(reason: CannotLookBack) -> Str {
  :not_landed      => "its dice haven't landed"
  :moves_not_saved => "its moves weren't saved"
  :no_par          => "its save is damaged"
}
