// The first screen has each kind of component, and how far it has come toward a shared version.
import icons { Icon }
import ../../share/needs { quorum }
import ../../src/account
import ../../src/overview { KindCard }
import ./layout { Shell }
import ./needs_table { Tally }
import ./parts { Chips, TeamPrompt }
import ./sketches { KindSketch }
import ./verdicts { tone, VerdictBadge }

view Home() at "/" in Shell {
  live me = await Server.account.me()
  live studio = await Server.overview.get()
  live may_register = @me.team?.is_archived == false

  <header>
    <hgroup>
      <h1>"Ready for the shared library"</h1>
      <p>"When {quorum} teams need the same thing, it's worth building once."</p>
    </hgroup>
    if @may_register {
      <a class="button primary" href="/register"><Icon name={icons.plus}/>"Register a component"</a>
    }
  </header>
  if not @may_register and not @me.is_keeper { <TeamPrompt me={@me}/> }
  <dl class="stats">
    <div><dt>"Teams"</dt><dd>{@studio.team_count}</dd></div>
    <div><dt>"Homemade components"</dt><dd>{@studio.kinds.sum(it => it.component_count)}</dd></div>
    <div>
      <dt>"In the shared library"</dt><dd>{@studio.kinds.count(it => it.latest_number > 0)}</dd>
    </div>
    <div><dt>"Switches made"</dt><dd>{@studio.switch_count}</dd></div>
  </dl>
  if @studio.kinds.is_empty() {
    <p class="empty">"There are no kinds of component on the common list."</p>
  }
  <div class="tiles">
    for card in @studio.kinds key card.kind.id { <Card card={card}/> }
  </div>
}

view Card(card: KindCard) {
  live is_published = card.latest_number > 0

  <article class="card stack linked kind-card">
    <header class="titled">
      <KindSketch sketch={card.kind.sketch}/>
      <hgroup>
        <h2><a href="/kinds/{card.kind.id}">{card.kind.name}</a></h2>
        <p>
          if card.component_count == 0 {
            "None registered yet"
          } else {
            "{card.component_count} built by {card.builder_count.with_noun("team", "teams")}"
          }
        </p>
      </hgroup>
      if @is_published { <span class="version-tag">"v{card.latest_number}"</span> }
    </header>
    if @is_published {
      <Progress card={card}/>
    } else if card.verdicts.is_empty() {
      <p class="muted">{card.kind.description}</p>
    } else if card.unpublished.is_empty() {
      <ul class="contenders" aria-label="Most needed so far">
        for ability in card.most_needed {
          <li>"{ability.name} " <Tally count={ability.team_count}/></li>
        }
      </ul>
    }
    <Chips
      label="Suggested for version {card.latest_number + 1}"
      names={card.unpublished}
      tone="dashed"
    />
    if card.own_verdict is some(verdict) {
      <footer class="row">
        <small class="muted">"Your team"</small> <span class="end">
          <VerdictBadge verdict={verdict}/>
        </span>
      </footer>
    }
  </article>
}

// A bar with a piece for each team.
view Progress(card: KindCard) {
  live tones = card.verdicts.map(tone).sorted_by(it => -Int(it))
  live switched = @tones.count(it => it is :switched)
  live ready = @tones.count(it => it is :ready)
  live staying = @tones.count(it => it is :staying)
  live blocked = @tones.count(it => it is :blocked)

  <div class="progress">
    <div aria-hidden="true">
      for i, it in @tones key i { <i class={it.name}></i> }
    </div>
    <small class="muted">
      "{@switched} switched · {@ready} ready · {@staying} staying · {@blocked} missing needs"
    </small>
    <small class="muted">"{card.switch_count.with_noun("team uses", "teams use")} a version"</small>
  </div>
}
