// The words in which someone was shown an ability. A keeper can reword one that nothing has yet,
// so a press that ticks or states it sends these too.

pub data Label { ability_id: Text, name: Text, description: Text }

// Those of `current` that weren't shown, or were also shown in other words.
pub fn reworded(current: [Label], shown: [Label]) -> List<Label> {
  current.filter(
    now => not shown.has(now) or shown.any(it => it.ability_id == now.ability_id and it != now)
  )
}

// The end of a sentence that tells someone of them, since not every screen shows a description.
pub fn news(changed: [Label]) -> Text {
  words = changed.map(quoted).join(" and ")
  if changed.size == 1 {
    "an ability has been reworded since you opened this. It now reads {words}."
  } else {
    "some abilities have been reworded since you opened this. They now read {words}."
  }
}

fn quoted(label: Label) -> Text {
  if label.description.is_blank() {
    "“{label.name}”"
  } else {
    "“{label.name}” ({label.description})"
  }
}
