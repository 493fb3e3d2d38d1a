// The forms that add to the common list, and reword what's on it.
import editing { Draft }
import icons { Icon }
import widgets/dialog
import ../../src/catalog { Entry }
import ../../src/state { Place, Wording }
import ./layout { Field }

pub view AddButton(place: Place, subject: Str, is_keeper: Bool) {
  live noun = if place is :kinds { "a kind" } else { "an ability" }
  live title = "Add {@noun} for {subject}"
  var is_open = false

  if is_keeper {
    <button class="add-entry" aria-label={@title} on.click={@is_open = true}>
      <Icon name={icons.plus}/>"Add {@noun}"
    </button>
  }
  if @is_open {
    <AddDialog place={place} title={@title} on.close={@is_open = false}/>
  }
}

view AddDialog(place: Place, title: Str, on.close) {
  var draft = Draft<Wording>.blank()

  <dialog.Dialog aria-label={title} on.close={on.close()}>
    <form
      edits={edit @draft}
      key={title}
      on.submit={
        await Server.catalog.add(place, form)
        await on.close()
      }
    >
      <h2>{title}</h2>
      <WordingFields wording={edit @draft}/>
      <footer>
        <button class="primary">"Add"</button>
        <button type="button" on.click={on.close()}>"Cancel"</button>
      </footer>
    </form>
  </dialog.Dialog>
}

pub view RewordDialog(entry: Entry, on.close) {
  var draft = Draft.of(entry.wording)

  <dialog.Dialog aria-label="Reword" on.close={on.close()}>
    <form
      edits={edit @draft}
      key={entry.id}
      on.submit={
        await Server.catalog.reword(entry.id, form)
        await on.close()
      }
    >
      <h2>"Reword “{entry.wording.name}”"</h2>
      <p class="muted">"Teams may have chosen this already, so keep its meaning the same."</p>
      <WordingFields wording={edit @draft}/>
      <footer>
        <button class="primary">"Save"</button>
        <button type="button" on.click={on.close()}>"Cancel"</button>
      </footer>
    </form>
  </dialog.Dialog>
}

view WordingFields(edit wording: Draft<Wording>) {
  <Field label="Name" value={edit @wording.name} required autofocus/>
  <Field label="What it means" value={edit @wording.description}/>
}
