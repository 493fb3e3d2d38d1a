// The forms that start a team and describe it.
import editing { Draft }
import router
import widgets/dialog
import ../../src/state { Profile }
import ../../src/teams
import ./layout { Field }

pub view StartTeamDialog(on.close) {
  var draft = Draft<Profile>.blank()

  <dialog.Dialog aria-label="Start a team" on.close={on.close()}>
    <form
      edits={edit @draft}
      key={1}
      on.submit={
        id = await Server.teams.start(form)
        router.push("/teams/{id}")
      }
    >
      <h2>"Start a team"</h2>
      <p class="muted">"One of you starts it, and the others then ask to join."</p>
      <ProfileFields profile={edit @draft}/>
      <footer>
        <button class="primary">"Start"</button>
        <button type="button" on.click={on.close()}>"Cancel"</button>
      </footer>
    </form>
  </dialog.Dialog>
}

pub view ProfileDialog(team_id: Text, profile: Profile, on.close) {
  var draft = Draft.of(profile)

  <dialog.Dialog aria-label="Your team's details" on.close={on.close()}>
    <form
      edits={edit @draft}
      key={team_id}
      on.submit={
        await Server.teams.describe(team_id, form)
        await on.close()
      }
    >
      <h2>"Your team's details"</h2>
      <ProfileFields profile={edit @draft}/>
      <footer>
        <button class="primary">"Save"</button>
        <button type="button" on.click={on.close()}>"Cancel"</button>
      </footer>
    </form>
  </dialog.Dialog>
}

view ProfileFields(edit profile: Draft<Profile>) {
  <Field label="Team name" value={edit @profile.name} required autofocus/>
  <Field label="What you're making" value={edit @profile.project}/>
}
