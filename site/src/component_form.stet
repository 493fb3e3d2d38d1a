// Registering a component, and editing one.
import calls { Edit }
import editing { Draft }
import router
import widgets/toasts
import ../../share/labels { Label }
import ../../src/account
import ../../src/catalog { Entry, KindSummary }
import ../../src/components
import ../../src/state { Details, Place }
import ./catalog_forms { AddButton }
import ./component_screen { Ticks }
import ./id_lists { without }
import ./layout { Field, Shell }
import ./parts { KindHeading, RemovedTicks, TeamPrompt }
import ./rewordings { rewording_stop }
import ./sketches { KindSketch }

view ChooseKind() at "/register" in Shell {
  live me = await Server.account.me()
  live common = await Server.catalog.list()

  <title>"Register a component"</title>
  <header>
    <hgroup><h1>"What have you built?"</h1><p>"Choose the closest kind."</p></hgroup>
    <AddButton place={:kinds} is_keeper={@me.is_keeper}/>
  </header>
  <div class="tiles">
    for kind in @common.kinds key kind.entry.id {
      <article class="card linked titled">
        <KindSketch sketch={kind.sketch}/>
        <hgroup>
          <h2><a href="/register/{kind.entry.id}">{kind.entry.wording.name}</a></h2>
          <p>{kind.entry.wording.description}</p>
        </hgroup>
      </article>
    }
  </div>
}

view Register(kind_id: Text) at "/register/{kind_id}" in Shell {
  live me = await Server.account.me()
  live list = await Server.catalog.checklist(kind_id)

  <title>"Register a component"</title>
  <KindHeading kind={@list.kind} title="Register a component" subtitle={@list.kind.name}>
    <AddButton place={Place.one_kind(kind_id)} subject={@list.kind.name} is_keeper={@me.is_keeper}/>
  </KindHeading>
  if @me.team is some(team) and not team.is_archived {
    <RegisterForm team_id={team.id} kind={@list.kind} abilities={@list.abilities}/>
  } else {
    <TeamPrompt me={@me}/>
  }
}

view RegisterForm(team_id: Text, kind: KindSummary, abilities: List<Entry>) {
  var draft = Draft<Details>.blank()
  live stop = rewording_stop(labels_of(abilities))

  fn register(details: Details) {
    await @stop.send(details.abilities, shown => {
      id = await Server.components.register(team_id, kind.id, details, shown)
      toasts.show("Your component is in the register.", kind: :success)
      router.push("/components/{id}")
    })
  }

  <form class="full-width" edits={edit @draft} key={kind.id} on.submit={await register(form)}>
    <DetailsFields details={edit @draft} abilities={abilities}>
      <button class="primary">"Register"</button>
      <button type="button" on.click={router.return_to("/register")}>"Cancel"</button>
    </DetailsFields>
  </form>
}

view EditComponent(id: Text) at "/components/{id}/edit" in Shell {
  live page = await Server.components.get(id)

  <title>"Edit {@page.component.details.name}"</title>
  <KindHeading
    kind={@page.kind}
    title="Edit {@page.component.details.name}"
    subtitle={@page.kind.name}
  />
  if @page.may_change {
    <EditForm id={id} saved={@page.component.details} abilities={@page.abilities}/>
  } else {
    <p class="alert">"Only {@page.team_name} can edit this, and not while it's archived."</p>
  }
}

view EditForm(id: Text, saved: Details, abilities: List<Entry>) {
  var draft = Draft.of(saved)
  live stop = rewording_stop(labels_of(abilities))
  live ticked = @draft.abilities.value() else []

  fn save(change: Edit<Details>) {
    await @stop.send(@ticked, shown => { await Server.components.update(id, change, shown) })
    router.push("/components/{id}")
  }

  <TicksSavedMeanwhile saved={saved} abilities={abilities}/>
  <form
    class="full-width"
    edits={edit @draft}
    key={id}
    on.submit={
      // A teammate's change ends this handler as `form` is read, and no `catch` sees that.
      on_exit(() => @stop.warn_of_untold(@ticked))
      await save(form)
    }
  >
    <DetailsFields details={edit @draft} abilities={abilities}>
      <button class="primary">"Save"</button>
      <button type="button" on.click={router.push("/components/{id}")}>"Cancel"</button>
    </DetailsFields>
  </form>
}

fn labels_of(abilities: [Entry]) -> List<Label> {
  abilities.map(it => Label(it.id, it.wording.name, it.wording.description))
}

// If both have changed the ticks, the form asks whose to keep, but doesn't show what theirs are.
view TicksSavedMeanwhile(saved: Details, abilities: List<Entry>) {
  var ticks_when_opened = (copy saved.abilities, copy saved.spare)

  if @ticks_when_opened != (saved.abilities, saved.spare) {
    <aside class="prompt stack" role="status">
      <strong>"These ticks were saved while you were editing."</strong>
      <Ticks details={saved} abilities={abilities}/>
    </aside>
  }
}

// `children` are the form's buttons.
view DetailsFields(edit details: Draft<Details>, abilities: List<Entry>, children: view()) {
  live ticked = @details.abilities.value() else []
  var was_ticked = @details.abilities.value() else []

  // A mark goes with its tick, even one that a teammate's save takes away. Any other mark stays,
  // since it may belong to a teammate's ticks that the form has yet to ask about.
  task clear_marks {
    restart on @ticked

    unticked = without(@was_ticked, @ticked)
    marks = @details.spare.value() else []
    if marks.any(id => unticked.has(id)) { @details.spare.set(without(marks, unticked)) }
    @was_ticked = @ticked
  }

  <div class="with-aside">
    <fieldset name="abilities" class="card checklist">
      <legend>"What can it do?"</legend>
      <p class="muted">"Each tick counts as a need, unless you say that you can do without it."</p>
      for ability in abilities {
        <div class="check-row">
          <label>
            <input
              type="checkbox"
              aria-label={ability.wording.name}
              value={ability.id}
              checked={edit @details.abilities}
            />
            <span>{ability.wording.name} <small>{ability.wording.description}</small></span>
          </label>
          if @ticked.has(ability.id) {
            <label class="spare-toggle">
              <input
                type="checkbox"
                role="switch"
                aria-label="Can do without {ability.wording.name}"
                value={ability.id}
                checked={edit @details.spare}
              />
              "Can do without"
            </label>
          }
        </div>
      }
      <RemovedTicks ticks={edit @details.abilities} listed={abilities.map(it => it.id)}/>
    </fieldset>
    <div class="stack sticky">
      <Field label="Name" value={edit @details.name} required/>
      <Field
        label="Link to a demo (optional)"
        inputmode="url"
        placeholder="https://"
        value={edit @details.link}
      />
      <div>
        <label>"Notes (optional)" <textarea rows="3" value={edit @details.notes}></textarea></label>
      </div>
      <div class="row">children()</div>
    </div>
  </div>
}
