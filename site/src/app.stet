// The page's frame. The rules are in rules/, and what the page remembers is in state/.
import icons { Icon }
import widgets/shortcuts
import widgets/tabs
import widgets/toasts
import widgets/tooltips
import ./drawing/hall_plan { HallPlan }
import ./panels/commands { HistoryButtons }
import ./panels/desk_panel { DeskPanel }
import ./panels/inspector { Inspector }
import ./panels/new_hall { NewHallDialog }
import ./panels/plan_menu { PlanMenu, StorageWarning }
import ./panels/seat_panel { SeatPanel }
import ./panels/services { ServiceTabs }
import ./panels/setup { Setup }
import ./panels/sheet { SheetDialog }
import ./panels/summary { Legend, Summary }
import ./panels/toolbar { Toolbar }
import ./state/listening
import ./state/session
import ./state/store

view Page() {
  var keys = shortcuts.Listener()

  <div
    class="app"
    on.keydown={if @keys.press(event, commands.commands) is some(action) { commands.run(action) }}
  >
    <header>
      <h1><Icon name={icons.church}/>"Speaker Delay Planner"</h1>
      <div class="services"><ServiceTabs/></div>
      <div class="actions">
        <HistoryButtons/>
        <PlanMenu/>
        <button class="primary" on.click={commands.run(:print)}>
          <Icon name={icons.printer}/>"Print settings"
        </button>
      </div>
    </header>
    <main>
      <tabs.Panel id="services" class="workspace">
        <section class="hall">
          <StorageWarning/>
          <Summary/>
          <Toolbar/>
          <div class="plan-frame"><HallPlan/></div>
          <Legend seats={session.seats}/>
          if listening.heard is some(hearing) { <SeatPanel hearing={hearing}/> }
        </section>
        <aside>
          <DeskPanel/>
          if session.selection is some(piece) { <Inspector piece={piece}/> } else { <Setup/> }
        </aside>
      </tabs.Panel>
    </main>
    match commands.overlay {
      some(:sheets) => <SheetDialog plan={store.saved} on.close={commands.close_overlay()}/>
      some(:new_hall) => <NewHallDialog on.close={commands.close_overlay()}/>
      none => {}
    }
    <toasts.ToastList/>
    <tooltips.Tooltips/>
  </div>
}
