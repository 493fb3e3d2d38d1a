// The buttons with which a team declares a switch and takes it back.
import widgets/dialog
import widgets/relative_time { RelativeTime }
import ../../src/state { Declaration }
import ../../src/survey { Survey }
import ../../src/switching { Offer }
import ./decisions { deciding_on }
import ./surveys { latest_number, names_of, team_of }

// Draw this even while the team isn't ready, so that the decision sees every change to the offer.
pub view SwitchButton(survey: Survey, team_id: Text) {
  // It's none for a team that doesn't take part, which needs nothing and so is ready.
  live team = team_of(survey, team_id)
  live is_ready = @team is none or @team?.standing.verdict == :ready
  live has_built = (@team?.components.size else 0) > 0
  live used_number = @team?.standing.switch?.number
  live number = latest_number(survey)
  live given_up = @team?.standing.fit.given_up else []
  live decision =
    deciding_on(Offer { team_id, kind_id: survey.kind.id, number: @number, given_up: @given_up })

  fn declare() {
    losses = names_of(survey, @given_up)
    if @used_number is some(used) and not losses.is_empty() {
      if not await confirm_losses(losses, used, @number) { return }
    }

    await @decision.send(seen => await Server.switching.declare(seen))
  }

  if @is_ready {
    <button class="primary" on.click={await declare()}>
      if @has_built or @used_number is not none {
        "We've switched to version {@number}"
      } else {
        "Start using version {@number}"
      }
    </button>
  }
}

fn confirm_losses(losses: List<Text>, used_number: Int, new_number: Int) -> Bool {
  names = losses.map(name => "“{name}”").join(", ")
  await dialog.confirm(
    "Switch to version {new_number}?",
    "You'd lose {names}. There's no way back to version {used_number}, since a team can only start using the latest version.",
    accept: "Switch",
    is_destructive: true,
  )
}

// Who declared the team's switch, and the way to take it back.
pub view DeclaredSwitch(survey: Survey, team_id: Text, switch: Declaration, has_built: Bool) {
  fn take_back() {
    // The server is told which question they answered, whatever is published while it's open.
    (used, is_older) = (switch.number, switch.number < latest_number(survey))
    if await confirm_stopping(used, is_older, has_built) {
      await Server.switching.take_back(team_id, survey.kind.id, used, is_older)
    }
  }

  <small class="muted">
    "{switch.declarer} declared the switch to version {switch.number} "
    <RelativeTime at={switch.declared_at} is_past={true}/>
    ". "
    <button class="link" on.click={await take_back()}>
      if has_built { "Go back to our own" } else { "Stop using version {switch.number}" }
    </button>
  </small>
}

fn confirm_stopping(used_number: Int, is_older: Bool, has_built: Bool) -> Bool {
  detail = if is_older {
    "There's no way back to it, since a team can only start using the latest version. Your needs will stay."
  } else {
    "Your needs will stay."
  }

  await dialog.confirm(
    "Stop using version {used_number}?",
    detail,
    accept: if has_built { "Go back" } else { "Stop using it" },
    is_destructive: is_older,
  )
}
