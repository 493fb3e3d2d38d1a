// Small views that several screens draw.
import editing { Draft }
import icons { Icon }
import ../../share/naming
import ../../src/account { Me }
import ../../src/catalog { KindSummary }
import ../../src/survey { Named }
import ./sketches { KindSketch }

// `children` are the screen's buttons.
pub view KindHeading(kind: KindSummary, title: Str, subtitle: Str, children: view()) {
  <header class="titled">
    <KindSketch sketch={kind.sketch}/>
    <hgroup><h1>{title}</h1><p>{subtitle}</p></hgroup>
    children()
  </header>
}

// Tells someone who can't act for a team what to do about that.
pub view TeamPrompt(me: Me) {
  <div class="prompt row">
    <Icon name={icons.users}/>
    if me.team is some(team) {
      <p>"{team.name} is archived, so it can't register components or switch."</p>
      <a class="button end" href="/teams/{team.id}">"See your team"</a>
    } else if me.asked_team_id is some(id) {
      <p>"You've asked to join a team. Someone in it has to let you in."</p>
      <a class="button end" href="/teams/{id}">"See that team"</a>
    } else {
      <p>"Components belong to teams. Join yours, or start one, to register what you've built."</p>
      <a class="button end" href="/teams">"Find your team"</a>
    }
  </div>
}

// A keeper may remove an ability while a form has it ticked. The server then refuses the form, so
// there has to be a box to untick.
pub view RemovedTicks(edit ticks: Draft<List<Text>>, listed: List<Text>) {
  for id in (@ticks.value() else []) if not listed.has(id) {
    <label class="danger">
      <input type="checkbox" value={id} checked={edit @ticks}/>
      "An ability that's no longer on the list"
    </label>
  }
}

pub view ComponentLinks(components: List<Named>) {
  <span>
    for i, component in components {
      if i > 0 { ", " }
      <a href="/components/{component.id}">{naming.shown(component.name)}</a>
    }
  </span>
}

pub view OutsideLink(address: Text?, label: Str) {
  if safe_href(address else "") is some(href) and address is not none {
    <a class="outside" href={href} target="_blank" rel="noopener noreferrer">
      {label} <Icon name={icons.arrow_up_right}/>
    </a>
  }
}

// A row of abilities' names, under a label. It's left out if there are none.
pub view Chips(label: Str, names: List<Text>, tone: Literal = "neutral") {
  if not names.is_empty() {
    <div class="chips" role="group" aria-label={label}>
      <h3>{label}</h3>
      <ul>
        for i, name in names key i { <li class="badge {tone}">{name}</li> }
      </ul>
    </div>
  }
}
