// One component, and what it can do.
import icons { Icon }
import router
import widgets/dialog
import widgets/relative_time { RelativeTime }
import ../../share/naming
import ../../src/account
import ../../src/catalog { Entry }
import ../../src/components { ComponentPage }
import ../../src/membership
import ../../src/state { Details }
import ./decisions { deciding_on }
import ./layout { Shell }
import ./parts { Chips, KindHeading, OutsideLink }

view ComponentScreen(id: Text) at "/components/{id}" in Shell {
  live page = await Server.components.get(id)
  live me = await Server.account.me()
  live lead_reply = Server.membership.lead(@page.team_id)
  live lead = @lead_reply else none
  live details = @page.component.details

  <title>{@details.name}</title>
  <KindHeading
    kind={@page.kind}
    title={naming.shown(@details.name)}
    subtitle="{@page.kind.name} by {naming.shown(@page.team_name)}"
  >
    if @page.may_change {
      if @lead?.id == @me.id { <RemoveButton page={@page}/> }
      <a class="button" href="/components/{id}/edit"><Icon name={icons.pencil}/>"Edit"</a>
    }
  </KindHeading>
  <div class="with-aside">
    <div class="card stack">
      <h2>"What it can do"</h2>
      <Ticks details={@details} abilities={@page.abilities}/>
      <a class="button" href="/kinds/{@page.kind.id}">
        "Compare with other teams" <Icon name={icons.arrow_right}/>
      </a>
    </div>
    <aside class="stack">
      if not @details.notes.is_blank() { <p class="notes">{@details.notes}</p> }
      <OutsideLink address={@details.link} label="Open the demo"/>
      <p class="muted">
        "Built by " <a href="/teams/{@page.team_id}">{naming.shown(@page.team_name)}</a>
        ". Last changed by {@page.editor} " <RelativeTime at={@page.edited_at} is_past={true}/> "."
      </p>
      if @page.may_change and @lead is some(lead) and lead.id != @me.id {
        <p class="muted">"To remove it, ask {naming.shown(lead.name)}, who leads your team."</p>
      }
    </aside>
  </div>
}

pub view Ticks(details: Details, abilities: List<Entry>) {
  live built = abilities.filter(it => details.abilities.has(it.id))
  live needed = @built.filter(it => not details.spare.has(it.id))
  live spare = @built.filter(it => details.spare.has(it.id))

  <Chips label="Needed" names={@needed.map(it => it.wording.name)} tone="primary"/>
  <Chips label="Can do without" names={@spare.map(it => it.wording.name)}/>
}

view RemoveButton(page: ComponentPage) {
  live decision = deciding_on(page.component)

  <button
    class="ghost"
    on.click={
      question = "Remove {page.component.details.name} from the register?"
      effect = if page.component.keeps_needs {
        "Your team will go on using the shared version, and what this component needs will become your stated needs."
      } else {
        "What it needs will stop counting, since your team uses no shared version of this kind. Your stated needs will stay."
      }

      detail = "{effect} You can bring it back from “Recently removed”, on your team's screen."
      if await dialog.confirm(question, detail, accept: "Remove it", is_destructive: true) {
        await @decision.send(seen => await Server.components.remove(seen))
        router.push("/teams/{page.team_id}")
      }
    }
  >
    <Icon name={icons.trash}/>"Remove"
  </button>
}
