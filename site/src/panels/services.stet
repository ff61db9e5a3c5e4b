// The tabs that choose a service.
import widgets/tabs
import ../state/session
import ../state/store

pub view ServiceTabs() {
  <tabs.Tabs
    id="services"
    aria-label="Services"
    items={store.plan.services.map(service => service.id)}
    selected={session.service.id}
    on.select={session.show_service(value)}
  >
    view label(id) { {store.plan.service(id)?.name else ""} }
  </tabs.Tabs>
}
