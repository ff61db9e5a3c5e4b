// The page's frame. The rules are in rules/, and what the page remembers is in state/.
import icons { Icon }
import widgets/shortcuts
import widgets/tabs
import widgets/toasts
import widgets/tooltips
import ./drawing/hall_plan { HallPlan }
import ./panels/commands { HistoryButtons }
import ./panels/desk_panel { DeskPanel }
import ./panels/help { HelpDialog, Hints }
import ./panels/inspector { Inspector }
import ./panels/new_hall { NewHallDialog }
import ./panels/plan_menu { PlanMenu, ReplaceDialog, StorageWarning }
import ./panels/seat_panel { SeatPanel }
import ./panels/services { ServiceTabs }
import ./panels/setup { Setup }
import ./panels/sheet { SheetDialog }
import ./panels/summary { Legend, Summary }
import ./panels/toolbar { Toolbar }
import ./rules/layouts
import ./state/hooks
import ./state/layout
import ./state/listening
import ./state/presses
import ./state/refusals
import ./state/replacing
import ./state/session
import ./state/store

// A plan of one's own is never replaced without a yes to the question about just those two plans.
claim before store.replace_plan(present, next) {
  present == layouts.example() or replacing.ask(present, next) returned true
}

// There's no question when nothing would be lost.
claim before replacing.ask(present, next) { present != layouts.example() and present != next }

view Page() {
  var keys = shortcuts.Listener()

  <div
    class="app"
    class.held={layout.is_held}
    on.mount={
      presses.listen()
      refusals.listen()
    }
    on.keydown={if @keys.press(event, commands.commands) is some(action) { commands.run(action) }}
  >
    <TopBar/>
    <main><tabs.Panel id="services" class="workspace"><Hall/><SidePanel/></tabs.Panel></main>
    <Dialogs/>
    <toasts.ToastList/>
    <tooltips.Tooltips/>
  </div>
}

view TopBar() {
  <header class={hooks.keeps_height}>
    <h1><Icon name={icons.church}/><span>"Speaker Delay Planner"</span></h1>
    <div class="services"><ServiceTabs/></div>
    <div class="actions">
      <HistoryButtons/>
      <PlanMenu/>
      <button class="primary" aria-label="Print settings" on.click={commands.run(:print)}>
        <Icon name={icons.printer}/><span class="wide-only">"Print settings"</span>
      </button>
    </div>
  </header>
}

view Hall() {
  <section class="hall {hooks.children_keep_height}">
    <div class="above-plan"><StorageWarning/><Summary/><Toolbar/></div>
    <div class="plan-frame {hooks.plan_frame}"><HallPlan/></div>
    <div class="below-plan">
      <Legend seats={session.seats}/>
      if listening.heard is some(hearing) { <SeatPanel hearing={hearing}/> }
    </div>
  </section>
}

view SidePanel() {
  <aside class={hooks.keeps_height}>
    <DeskPanel/>
    if session.selection is some(piece) {
      <Inspector piece={piece}/>
    } else {
      <Setup/>
      <Hints/>
    }
  </aside>
}

view Dialogs() {
  match commands.overlay {
    some(:sheets) => <SheetDialog plan={store.saved} on.close={commands.close_overlay()}/>
    some(:new_hall) => <NewHallDialog on.close={commands.close_overlay()}/>
    some(:help) => <HelpDialog on.close={commands.close_overlay()}/>
    none => {}
  }

  // It opens over the new hall's form, which so keeps what was typed.
  if replacing.question is some(question) { <ReplaceDialog question={question}/> }
}
