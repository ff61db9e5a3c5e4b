// The page's frame. The rules are in rules/, and what the page remembers is in state/.
import icons { Icon }
import widgets/tabs
import ./drawing/hall_plan { HallPlan }
import ./panels/services { ServiceTabs }

view Page() {
  <div class="app">
    <header>
      <h1><Icon name={icons.church}/>"Speaker Delay Planner"</h1>
      <ServiceTabs/>
    </header>
    <main>
      <tabs.Panel id="services" class="workspace">
        <section class="hall"><div class="plan-frame"><HallPlan/></div></section>
      </tabs.Panel>
    </main>
  </div>
}
