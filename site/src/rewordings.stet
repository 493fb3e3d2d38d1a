// Stops a press once if an ability that it ticks or states has been reworded since the person
// looked.
import calls { CallError }
import widgets/toasts
import ../../share/labels
import ../../share/labels { Label }
import ../../src/catalog { Entry }

pub fn label_of(ability: Entry) -> Label {
  Label {
    ability_id: ability.id,
    name: ability.wording.name,
    description: ability.wording.description,
  }
}

// Declare this in the form or the screen that shows the abilities that are `listed`.
pub helper reading(listed: List<Label>) {
  // All the words that each has had on the screen, since that was opened or they were last told.
  var shown = copy listed

  // It's a var because, to a function that has waited, `listed` is still what it was at the call.
  var current = copy listed

  task remember {
    restart on listed

    @current = listed
    @shown = @shown + listed.filter(it => not @shown.has(it))
  }

  // The server refuses the mutation unless the labels that it's given are those that it has.
  pub fn send(ids: List<Text>, mutation: fn(List<Label>) fails CallError) {
    await mutation(@shown.filter(it => ids.has(it.ability_id))) catch error {
      await next_draw()  // The refusal brings the new words to a screen that was behind.
      tell(ids, error.message)
      fail error
    }

    accept(ids)
  }

  // Lets the next press through. This one may have been stopped for another reason, so whatever
  // wasn't `said` is added.
  pub fn tell(ids: List<Text>, said: Str = "") {
    changed = labels.reworded(@current.filter(it => ids.has(it.ability_id)), @shown)
    if changed.is_empty() or Server.session_ended { return }
    news = labels.news(changed)
    if not said.contains(news) { toasts.show("Also, {news}", kind: :warning, duration: 20s) }
    accept(ids)
  }

  fn accept(ids: List<Text>) {
    @shown = @shown.filter(it => not ids.has(it.ability_id) or @current.has(it))
  }
}
