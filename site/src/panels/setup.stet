// The settings that belong to no one piece. They show while nothing is selected.
import icons { Icon }
import ../rules/desk { Desk }
import ../rules/echo { EchoRule }
import ../rules/hall { Room, longest_side }
import ../rules/plan { Service }
import ../rules/scene { allowed_above, allowed_below }
import ../rules/units { decibel, decimal_text, meter, millisecond }
import ../state/hooks
import ../state/refusals
import ../state/session
import ../state/store
import ./inputs { NameField, NumberField }

// The parts that are unfolded stay so while a piece's details take their place.
type Topic = service | equipment | echo | hall

var unfolded = Set<Topic>()

// Shows the service's own settings, ready for a new name.
pub action rename_service() {
  restart if running

  session.select(none)
  _ = @unfolded.add(:service)
  await next_draw()
  Window.focus("service-name")
}

pub view Setup() {
  <ServiceFields key={session.service.id} service={session.service}/>
  <EquipmentFields desk={store.plan.desk}/>
  <EchoFields rule={store.plan.rule}/>
  <HallFields room={store.plan.room}/>
}

// `gist` shows the main values while the part is folded.
view Part(topic: Topic, title: Str, gist: Str, children: view()) {
  fn toggle() {
    if not @unfolded.add(topic) { _ = @unfolded.swap_remove(topic) }
  }

  <details class="part" open={@unfolded.has(topic)}>
    <summary on.click.prevent={toggle()}><b>{title}</b><small>{gist}</small></summary>
    <div class="fields {hooks.children_keep_height}">children()</div>
  </details>
}

view ServiceFields(service: Service) {
  <Part
    topic={:service}
    title="This service"
    gist="{decimal_text(service.target, 1)} dB, {service.air} °C"
  >
    <div class="whole-row">
      <NameField
        id="service-name"
        label="Service name"
        name={service.name}
        on.change={session.change_service(it => it.name = copy value)}
      />
    </div>
    <NumberField
      label="Wanted loudness"
      owner={service.name}
      unit="dB"
      number={service.target}
      low={50 * decibel}
      high={90 * decibel}
      places={1}
      hint="Seats over {allowed_below / decibel} dB below it or {allowed_above / decibel} dB above are marked."
      on.change={session.change_service(it => it.target = value)}
    />
    <NumberField
      label="Air temperature"
      owner={service.name}
      unit="°C"
      number={service.air}
      low={-10}
      high={40}
      hint="Sound is slower in a cold hall."
      on.change={session.change_service(it => it.air = value)}
    />
    <div class="row whole-row">
      <button
        class="ghost end"
        disabled={store.plan.services.size == 1}
        on.click={store.change(plan => plan.remove_service(service.id))}
      >
        <Icon name={icons.trash_2}/>"Remove this service"
      </button>
    </div>
  </Part>
}

view EquipmentFields(desk: Desk) {
  <Part
    topic={:equipment}
    title="Your equipment"
    gist="{decimal_text(desk.delay_step, 3)} ms steps, up to {decimal_text(desk.longest_delay, 3)} ms"
  >
    <NumberField
      label="Delay step"
      unit="ms"
      number={desk.delay_step}
      low={10}
      high={20 * millisecond}
      places={3}
      hint="The smallest change that it can make."
      on.change={store.change(plan => plan.desk.delay_step = value)}
    />
    <NumberField
      label="Longest delay"
      unit="ms"
      number={desk.longest_delay}
      low={0}
      high={1000 * millisecond}
      places={3}
      on.change={store.change(plan => plan.desk.longest_delay = value)}
    />
    <NumberField
      label="Level step"
      unit="dB"
      number={desk.level_step}
      low={1}
      high={3 * decibel}
      places={1}
      on.change={store.change(plan => plan.desk.level_step = value)}
    />
  </Part>
}

view EchoFields(rule: EchoRule) {
  <Part
    topic={:echo}
    title="What counts as an echo"
    gist="{decimal_text(rule.gap, 3)} ms, {decimal_text(rule.margin, 1)} dB"
  >
    <p class="whole-row muted">"A sound is an echo only if it's both late and loud enough."</p>
    <NumberField
      label="Later than"
      unit="ms"
      number={rule.gap}
      low={10 * millisecond}
      high={100 * millisecond}
      places={3}
      hint="After the first sound that's loud enough. For speech, use 30 to 50."
      on.change={store.change(plan => plan.rule.gap = value)}
    />
    <NumberField
      label="And within"
      unit="dB"
      number={rule.margin}
      low={3 * decibel}
      high={20 * decibel}
      places={1}
      hint="Of the loudest sound. Fainter ones are drowned out."
      on.change={store.change(plan => plan.rule.margin = value)}
    />
  </Part>
}

view HallFields(room: Room) {
  fn resize(wanted: Room, entry: refusals.Entry) {
    if store.change(plan => plan.resize(wanted)) { return }

    refusals.object(
      entry,
      "Something is in the way of that wall. Move it or remove it first.",
      "Enter a size that leaves everything within the walls.",
    )
  }

  <Part
    topic={:hall}
    title="The hall"
    gist="{decimal_text(room.depth, 2)} × {decimal_text(room.width, 2)} m"
  >
    <div class="whole-row">
      <NameField
        label="Church name"
        name={store.plan.name}
        on.change={store.change(plan => plan.name = copy value)}
      />
    </div>
    <NumberField
      label="Front to back"
      unit="m"
      number={room.depth}
      low={8 * meter}
      high={longest_side}
      places={2}
      on.offer={resize(Room { ..room, depth: value.number }, value.entry)}
    />
    <NumberField
      label="Side to side"
      unit="m"
      number={room.width}
      low={8 * meter}
      high={longest_side}
      places={2}
      on.offer={resize(Room { ..room, width: value.number }, value.entry)}
    />
  </Part>
}
