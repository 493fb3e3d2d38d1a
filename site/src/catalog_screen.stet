// The common list of kinds and abilities, which everyone reads and keepers edit.
import icons { Icon }
import widgets/dialog
import ../../src/account
import ../../src/catalog { Entry, FixedAbility, Holder }
import ../../src/proposals
import ../../src/state { Place, Sketch }
import ./catalog_forms { AddButton, RewordDialog }
import ./decisions { deciding_on }
import ./layout { Shell }
import ./proposal_list { ProposalList }
import ./sketches { KindSketch }

view CatalogScreen() at "/abilities" in Shell {
  live me = await Server.account.me()
  live common = await Server.catalog.list()
  live fixed = await Server.catalog.fixed_abilities()
  live proposed = await Server.proposals.list()

  <title>"The common list"</title>
  <header>
    <hgroup>
      <h1>"The common list"</h1>
      <p>"Every team describes its components in these words, so that they can be compared."</p>
      if not @fixed.is_empty() {
        <p>
          "An ability is fixed while it's in use, even by an archived team, since new words could change what a team needs. It stays on the list, and so does a kind that's in use."
        </p>
      }
    </hgroup>
    <AddButton place={:kinds} is_keeper={@me.is_keeper}/>
  </header>
  <ProposalList proposals={@proposed} is_keeper={@me.is_keeper}/>
  <div class="tiles">
    <article class="card stack">
      <header class="titled">
        <KindSketch sketch={Sketch.plain}/>
        <hgroup><h2>"Every kind"</h2><p>"Any component may have these."</p></hgroup>
      </header>
      <Abilities abilities={@common.for_every_kind} fixed={@fixed} is_keeper={@me.is_keeper}/>
      <AddButton place={:every_kind} subject="every kind" is_keeper={@me.is_keeper}/>
    </article>
    for kind in @common.kinds key kind.entry.id {
      wording = kind.entry.wording
      <article class="card stack">
        <header class="titled">
          <KindSketch sketch={kind.sketch}/>
          <hgroup><h2>{wording.name}</h2><p>{wording.description}</p></hgroup>
          if @me.is_keeper { <EntryButtons entry={kind.entry}/> }
        </header>
        <Abilities abilities={kind.abilities} fixed={@fixed} is_keeper={@me.is_keeper}/>
        <AddButton
          place={Place.one_kind(kind.entry.id)}
          subject={wording.name}
          is_keeper={@me.is_keeper}
        />
      </article>
    }
  </div>
}

view Abilities(abilities: List<Entry>, fixed: List<FixedAbility>, is_keeper: Bool) {
  if abilities.is_empty() { <p class="muted">"No abilities yet."</p> }
  <ul class="list">
    for ability in abilities {
      holder = fixed.first_where(it => it.id == ability.id)?.holder
      <li>
        <div>
          <span>{ability.wording.name}</span>
          <small>{ability.wording.description}</small>
          if holder is some(it) {
            <small class="fixed"><Icon name={icons.lock}/>{why_fixed(it)}</small>
          }
        </div>
        if is_keeper {
          <EntryButtons entry={ability} is_fixed={holder is not none}/>
        }
      </li>
    }
  </ul>
}

table why_fixed(holder: Holder) -> Str {
  :stated_need => "Fixed while a team has stated that it needs it"
  :component   => "Fixed while a component has it"
  :version     => "Fixed for good: a version has it"
}

// If an ability becomes fixed while its dialog is open, that stays, and Save gives the reason.
view EntryButtons(entry: Entry, is_fixed: Bool = false) {
  live name = entry.wording.name
  live decision = deciding_on(entry)
  var is_editing = false

  <span class="icon-buttons">
    if not is_fixed {
      <button
        class="ghost icon small"
        aria-label="Reword {@name}"
        data-tip="Reword"
        on.click={@is_editing = true}
      >
        <Icon name={icons.pencil}/>
      </button>
      <button
        class="ghost icon small"
        aria-label="Remove {@name}"
        data-tip="Remove"
        on.click={
          if await dialog.confirm(
            "Take “{@name}” off the list?",
            accept: "Remove",
            is_destructive: true,
          ) {
            await @decision.send(seen => await Server.catalog.remove(seen))
          }
        }
      >
        <Icon name={icons.trash}/>
      </button>
    }
  </span>
  if @is_editing {
    <RewordDialog entry={entry} on.close={@is_editing = false}/>
  }
}
