// The tabs that choose a service.
import icons { Icon }
import widgets/tabs
import ../rules/additions { unused_name }
import ../rules/plan { Service, max_services }
import ../state/session
import ../state/store
import ./setup

// The new one is a copy of the one that's showing, since most services differ in only a few pews.
fn add_service() {
  name = unused_name("Service ", store.saved.services.map(service => service.name))
  added = Service { ..session.saved_service, name }
  session.show_service(store.change(plan => plan.add_service(added)) else return)
  setup.rename_service()
}

pub view ServiceTabs() {
  <tabs.Tabs
    id="services"
    aria-label="Services"
    items={store.plan.services.map(service => service.id)}
    selected={session.service.id}
    on.select={session.show_service(value)}
  >
    view label(id) { {store.plan.service(id)?.name else ""} }
  </tabs.Tabs>
  <button
    class="ghost icon small"
    aria-label="Add a service"
    data-tip="Add a service"
    disabled={store.plan.services.size >= max_services}
    on.click={add_service()}
  >
    <Icon name={icons.plus}/>
  </button>
}
