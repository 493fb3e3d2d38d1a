// A kind's shared version: the latest one, what's suggested for the next, and those before it.
import editing { Draft }
import icons { Icon }
import widgets/dialog
import widgets/relative_time { RelativeTime }
import ../../share/needs { quorum }
import ../../src/state { Announcement }
import ../../src/survey { Survey }
import ../../src/versions { Published }
import ./id_lists { without }
import ./layout { Field }
import ./parts { Chips, OutsideLink }
import ./surveys { latest_number, names_of, unpublished_ids }

pub view VersionPanel(survey: Survey, is_keeper: Bool) {
  live next = names_of(survey, unpublished_ids(survey))

  <article class="card stack shared-version">
    if survey.versions.first() is some(latest) {
      <h2><Icon name={icons.package}/>"Shared version {latest.number}"</h2>
      <Chips label="What it can do" names={names_of(survey, latest.abilities)} tone="primary"/>
      <Announced survey={survey} version={latest} is_keeper={is_keeper}/>
      <Chips label="Suggested, and not in it" names={@next} tone="dashed"/>
    } else if @next.is_empty() {
      <h2><Icon name={icons.package_open}/>"No shared version yet"</h2>
      <p class="muted">"One will be suggested as soon as {quorum} teams need the same ability."</p>
    } else {
      <h2><Icon name={icons.lightbulb}/>"Suggested shared version"</h2>
      <Chips label="What {quorum} or more teams need" names={@next} tone="dashed"/>
      <p class="muted">"The library's keeper may adjust it before it's published."</p>
    }
    if is_keeper {
      <footer>
        <a
          class="button"
          class.primary={not @next.is_empty()}
          href="/kinds/{survey.kind.id}/publish"
        >
          "Shape version {latest_number(survey) + 1}"
        </a>
      </footer>
    }
  </article>
}

pub view History(survey: Survey, is_keeper: Bool) {
  <ol class="history">
    for i, version in survey.versions {
      earlier = survey.versions.get(i + 1)?.abilities else []
      <li class="stack">
        <h3>"Version {version.number}"</h3>
        <Chips
          label="Added"
          names={names_of(survey, without(version.abilities, earlier))}
          tone="success"
        />
        <Chips
          label="Dropped"
          names={names_of(survey, without(earlier, version.abilities))}
          tone="danger"
        />
        if i > 0 {
          <Announced survey={survey} version={version} is_keeper={is_keeper}/>
        }
      </li>
    }
  </ol>
}

view Announced(survey: Survey, version: Published, is_keeper: Bool) {
  // The dialog stays with its own version, even if a newer one takes the place of `version`.
  var edited_number: Int? = none

  if not version.announcement.notes.is_blank() { <p class="notes">{version.announcement.notes}</p> }
  <OutsideLink address={version.announcement.link} label="Get version {version.number}"/>
  <small class="muted">
    "Published by {version.publisher} "
    <RelativeTime at={version.published_at} is_past={true}/> ". "
    if is_keeper {
      <button
        class="link"
        aria-label="Edit version {version.number}'s notes"
        on.click={@edited_number = version.number}
      >
        "Edit notes"
      </button>
    }
  </small>
  if survey.versions.first_where(it => it.number == @edited_number) is some(edited) {
    <AmendDialog kind_id={survey.kind.id} version={edited} on.close={@edited_number = none}/>
  }
}

view AmendDialog(kind_id: Text, version: Published, on.close) {
  var draft = Draft.of(version.announcement)

  <dialog.Dialog aria-label="Edit notes" on.close={on.close()}>
    <form
      edits={edit @draft}
      key={version.number}
      on.submit={
        await Server.versions.amend(kind_id, version.number, form)
        await on.close()
      }
    >
      <h2>"Version {version.number}'s notes"</h2>
      <AnnouncementFields announcement={edit @draft}/>
      <footer>
        <button class="primary">"Save"</button>
        <button type="button" on.click={on.close()}>"Cancel"</button>
      </footer>
    </form>
  </dialog.Dialog>
}

pub view AnnouncementFields(edit announcement: Draft<Announcement>) {
  <div>
    <label>
      "Notes for the teams (optional)"
      <textarea rows="3" value={edit @announcement.notes}></textarea>
    </label>
  </div>
  <Field
    label="Where to get it (optional)"
    inputmode="url"
    placeholder="https://"
    value={edit @announcement.link}
  />
}
