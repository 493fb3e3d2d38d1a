// Who is in a team, and the ways in and out of it.
import avatar { Avatar }
import calls
import router
import widgets/dialog
import ../../src/teams { ListedTeam, Roster }

pub view Members(team: ListedTeam) {
  <aside class="card stack" aria-label="Members">
    <h2>"Members"</h2>
    if team.roster.members.is_empty() { <p class="muted">"Everyone has left."</p> }
    <ul class="list members">
      for member in team.roster.members {
        <li><Avatar name={member.name}/> <div>{member.name}</div></li>
      }
    </ul>
    if team.is_mine { <LeaveButton roster={team.roster}/> }
  </aside>
}

view LeaveButton(roster: Roster) {
  live decision = calls.deciding_on(roster)
  live detail = if roster.members.size == 1 {
    "You're its last member, so it will be closed for good, and its needs will stop counting."
  } else {
    "Its components stay with the team. To come back, you'd have to ask."
  }

  <button
    on.click={
      if await dialog.confirm("Leave this team?", @detail, accept: "Leave", is_destructive: true) {
        await Server.teams.leave(@decision.seen)
        router.push("/teams")
      }
    }
  >
    "Leave team"
  </button>
}
