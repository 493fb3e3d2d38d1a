// The words in which someone was shown an ability. A keeper can reword one that nothing has yet,
// so a press that ticks or states it sends these too. site/src/rewordings.stet has the page's part,
// and `catalog.check_as_shown` the server's.

pub data Label { ability_id: Text, name: Text, description: Text }

pub fn Label.new(ability_id: Str, name: Str, description: Str) -> Label {
  Label { ability_id, name, description }
}

// Those of `current` that weren't shown, or were also shown in other words.
pub fn reworded(current: [Label], shown: [Label]) -> List<Label> {
  current.filter(
    now => not shown.has(now) or shown.any(it => it.ability_id == now.ability_id and it != now)
  )
}

// What the server says when it stops a press for these rewordings.
pub fn refusal_for(changed: [Label]) -> Text {
  "Nothing was saved, because {describe(changed)} Check it, and try again."
}

// What the page adds when something else has stopped that press.
pub fn warning_for(changed: [Label]) -> Text { "Also, {describe(changed)}" }

// It gives the new words in full, since not every screen shows a description.
fn describe(changed: [Label]) -> Text {
  new_words = changed.map(quoted).join(" and ")
  if changed.size == 1 {
    "an ability has been reworded since you opened this. It now reads {new_words}."
  } else {
    "some abilities have been reworded since you opened this. They now read {new_words}."
  }
}

fn quoted(label: Label) -> Text {
  if label.description.is_blank() {
    "“{label.name}”"
  } else {
    "“{label.name}” ({label.description})"
  }
}
