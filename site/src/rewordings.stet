// Stops a press once if an ability that it ticks or states has been reworded since the person
// looked. The press sends every label that the screen has shown for those abilities, and the server
// refuses it unless they're all current. Once the person has been told of the new words, the old
// labels are forgotten, so the next press goes through.
//
// Something else may stop the same press first, and one stop has to do for both. So this stop goes
// around the others, and adds a warning with the new words to whatever they said:
// - A decision (decisions.stet) is sent inside `send`, as publishing is.
// - A form that edits a saved value can stop itself before any call is made, so it also calls
//   `warn_of_untold` as its handler ends.
import calls { CallError }
import widgets/toasts
import ../../share/labels
import ../../share/labels { Label }

// Declare this in the form or the screen that shows the abilities that are `listed`.
pub helper rewording_stop(listed: List<Label>) {
  // Every label that has been on the screen, apart from the old ones that have been forgotten.
  var shown = copy listed

  // It's a var because, to a function that has waited, `listed` is still what it was at the call.
  var current = copy listed

  task remember {
    restart on listed

    @current = listed
    @shown = @shown + listed.filter(it => not @shown.has(it))
  }

  // `press` ticks or states the abilities in `ids`, and passes their labels on to the server.
  pub fn send(ids: List<Text>, press: fn(List<Label>) fails CallError) {
    await press(@shown.filter(it => ids.has(it.ability_id))) catch error {
      await next_draw()  // A refusal brings the new words to a screen that was behind.
      is_this_stop = error.message == labels.refusal_for(untold(ids))
      if is_this_stop { forget_old_labels(ids) } else { warn_of_untold(ids) }
      fail error
    }

    forget_old_labels(ids)
  }

  // For a press that something else has stopped. Someone who has to sign in again wouldn't see the
  // warning, so their next press is stopped instead.
  pub fn warn_of_untold(ids: List<Text>) {
    changed = untold(ids)
    if changed.is_empty() or Server.session_ended { return }
    toasts.show(labels.warning_for(changed), kind: :warning, duration: 20s)
    forget_old_labels(ids)
  }

  // The new labels of those abilities that have been reworded, and that the person wasn't told of.
  fn untold(ids: List<Text>) -> List<Label> {
    labels.reworded(@current.filter(it => ids.has(it.ability_id)), @shown)
  }

  fn forget_old_labels(ids: List<Text>) {
    @shown = @shown.filter(it => not ids.has(it.ability_id) or @current.has(it))
  }
}
