// The components that your team has removed lately.
import widgets/relative_time { RelativeTime }
import ../../share/naming
import ../../src/removals { ListedRemoval }

pub view RemovalList(removals: List<ListedRemoval>) {
  <section class="removed">
    <hgroup><h2>"Recently removed"</h2><p>"Only your team sees this list."</p></hgroup>
    <ul class="list">
      for removal in removals {
        <li>
          <div>
            <span>{naming.shown(removal.name)}</span>
            <small>
              "{naming.shown(removal.kind)}, removed by {naming.shown(removal.remover)} "
              <RelativeTime at={removal.removed_at} is_past={true}/>
            </small>
          </div>
        </li>
      }
    </ul>
  </section>
}
