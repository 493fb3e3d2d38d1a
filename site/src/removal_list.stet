// The components that your team has removed lately.
import icons { Icon }
import widgets/relative_time { RelativeTime }
import widgets/toasts
import ../../share/naming
import ../../src/removals { ListedRemoval }

pub view RemovalList(team_id: Text, removals: List<ListedRemoval>, may_act: Bool) {
  <section class="removed">
    <hgroup><h2>"Recently removed"</h2><p>"Only your team sees this list."</p></hgroup>
    <ul class="list">
      for removal in removals {
        name = naming.shown(removal.name)
        <li>
          <div>
            <span>{name}</span>
            <small>
              "{naming.shown(removal.kind)}, removed by {naming.shown(removal.remover)} "
              <RelativeTime at={removal.removed_at} is_past={true}/>
            </small>
          </div>
          if may_act {
            <button
              class="small"
              aria-label="Bring it back: {name}"
              on.click={
                await Server.removals.bring_back(team_id, removal.id)
                toasts.show("{name} is back in the register.", kind: :success)
              }
            >
              <Icon name={icons.undo_2}/>"Bring it back"
            </button>
          }
        </li>
      }
    </ul>
  </section>
}
