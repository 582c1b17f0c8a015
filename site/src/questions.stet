// The page asks before the visitor loses a cloud, their servings or the till.
import widgets/dialog
import ./commands { give }
import ./game { Question, Request }

pub action ask(question: Question) {
  skip if running

  is_yes = await dialog.confirm(
    heading_for(question.request),
    detail: loss_from(question.request, question.loses_cloud, question.loses_servings)
      + loss_of(question.coins_lost),
    accept: "Go ahead",
    is_destructive: true,
  )
  give(:answer(is_yes))
}

table heading_for(request: Request) -> Str {
  :call_vendor  => "Watch the vendor?"
  :start_afresh => "Start afresh?"
  :wipe_down    => "Wipe down?"
}

table loss_from(request: Request, loses_cloud: Bool, loses_servings: Bool) -> Str {
  :call_vendor | _     | _     => "You'll lose the cloud on your stick. He'll take it, and serve it."
  _            | true  | true  => "You'll lose the cloud on your stick, and all that you've served."
  _            | true  | false => "You'll lose the cloud on your stick."
  _            | false | _     => "You'll lose all that you've served."
}

fn loss_of(coins: Int) -> Text {
  if coins == 0 {
    ""
  } else {
    " You'll also lose the {coins.with_noun("coin", "coins")} in the till."
  }
}
