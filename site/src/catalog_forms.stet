// The forms that add to the common list, and reword what's on it.
import editing { Draft }
import icons { Icon }
import widgets/dialog
import widgets/toasts
import ../../src/catalog { Entry }
import ../../src/proposals
import ../../src/state { Place, Wording }
import ./layout { Field }

// A keeper adds to the list, and anyone else proposes.
pub view AddButton(place: Place, subject: Str = "", is_keeper: Bool) {
  live verb = if is_keeper { "Add" } else { "Propose" }
  live label = if place is :kinds { "{@verb} a kind" } else { "{@verb} an ability" }
  live title = if place is :kinds { @label } else { "{@label} for {subject}" }
  var is_open = false

  <button class="add-entry" aria-label={@title} on.click={@is_open = true}>
    <Icon name={icons.plus}/>{@label}
  </button>
  if @is_open {
    <AddDialog place={place} title={@title} is_keeper={is_keeper} on.close={@is_open = false}/>
  }
}

view AddDialog(place: Place, title: Str, is_keeper: Bool, on.close) {
  var draft = Draft<Wording>.blank()

  <dialog.Dialog aria-label={title} on.close={on.close()}>
    <form
      edits={edit @draft}
      key={place}
      on.submit={
        if is_keeper {
          await Server.catalog.add(place, form)
        } else {
          await Server.proposals.propose(place, form)
          toasts.show("It's with the keeper. You can follow it under Abilities.", kind: :success)
        }

        await on.close()
      }
    >
      <h2>{title}</h2>
      <WordingFields wording={edit @draft}/>
      <footer>
        <button class="primary">
          if is_keeper { "Add" } else { "Propose" }
        </button>
        <button type="button" on.click={on.close()}>"Cancel"</button>
      </footer>
    </form>
  </dialog.Dialog>
}

pub view RewordDialog(entry: Entry, on.close) {
  var draft = Draft.of(entry.wording)

  <dialog.Dialog aria-label="Reword" on.close={on.close()}>
    <form
      edits={edit @draft}
      key={entry.id}
      on.submit={
        await Server.catalog.reword(entry.id, form)
        await on.close()
      }
    >
      <h2>"Reword “{entry.wording.name}”"</h2>
      <p class="muted">"Teams may have chosen this already, so keep its meaning the same."</p>
      <WordingFields wording={edit @draft}/>
      <footer>
        <button class="primary">"Save"</button>
        <button type="button" on.click={on.close()}>"Cancel"</button>
      </footer>
    </form>
  </dialog.Dialog>
}

view WordingFields(edit wording: Draft<Wording>) {
  <Field label="Name" value={edit @wording.name} required autofocus/>
  <Field label="What it means" value={edit @wording.description}/>
}
