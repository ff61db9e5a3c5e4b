// The details of the piece that's selected on the plan.
import icons { Icon }
import ../rules/edits { Piece, apply, place_of }
import ../rules/hall { Pew, Place, Pulpit, Speaker, built_in_step }
import ../rules/wiring { output_names, shown_output }
import ../state/hooks
import ../state/pieces
import ../state/session
import ../state/store
import ./inputs { DegreeSlider, NameField, NumberField, OutputField }

pub view Inspector(piece: Piece) {
  match piece {
    :pulpit => <PulpitDetails pulpit={store.plan.pulpit}/>
    :speaker(id) => if store.plan.speaker(id) is some(speaker) {
      <SpeakerDetails key={id} speaker={speaker}/>
    }
    :pew(id) => if store.plan.pew(id) is some(pew) { <PewDetails key={id} pew={pew}/> }
  }
}

view Details(title: Str, children: view()) {
  <section id="details" aria-label="Details">
    <header class={hooks.keeps_height}>
      <h2>{title}</h2>
      <button
        class="ghost icon small"
        aria-label="Close the details"
        on.click={session.select(none)}
      >
        <Icon name={icons.x}/>
      </button>
    </header>
    <div class="fields {hooks.children_keep_height}">children()</div>
  </section>
}

view PulpitDetails(pulpit: Pulpit) {
  <Details title="Pulpit">
    <PlaceFields piece={:pulpit} owner="Pulpit" place={pulpit.place} angle_label="Facing"/>
    <NumberField
      label="Voice at 1 m"
      owner="Pulpit"
      unit="dB"
      number={pulpit.voice}
      low={400}
      high={1100}
      places={1}
      hint="Talking is about 60, and preaching 68."
      on.change={store.change(plan => plan.put_pulpit(Pulpit { ..pulpit, voice: value }))}
    />
  </Details>
}

view SpeakerDetails(speaker: Speaker) {
  fn put(changed: Speaker) { store.change(plan => plan.put_speaker(changed)) }

  <Details title={speaker.name}>
    <NameField
      label="Name"
      name={speaker.name}
      on.change={put(Speaker { ..speaker, name: value })}
    />
    <NumberField
      label="Height"
      owner={speaker.name}
      unit="m"
      number={speaker.height}
      low={50}
      high={1500}
      places={2}
      on.change={put(Speaker { ..speaker, height: value })}
    />
    <PlaceFields
      piece={:speaker(speaker.id)}
      owner={speaker.name}
      place={speaker.place}
      angle_label="Direction"
    />
    <DegreeSlider
      label="Spread"
      degrees={speaker.spread}
      low={30}
      high={180}
      on.slide={store.show_preview(:spread(speaker.id, value))}
      on.release={store.keep_preview()}
      on.interrupt={store.show_preview(none)}
    />
    <NumberField
      label="Loudness at 1 m"
      owner={speaker.name}
      unit="dB"
      number={speaker.strength}
      low={400}
      high={1100}
      places={1}
      hint="During speech, with its fader at 0 dB."
      on.change={put(Speaker { ..speaker, strength: value })}
    />
    <OutputField
      name={shown_output(store.saved.speakers, speaker)}
      in_use={output_names(store.saved.speakers)}
      on.change={put(Speaker { ..speaker, output: value })}
    />
    <NumberField
      label="Built-in delay"
      owner={speaker.name}
      unit="ms"
      number={speaker.built_in_delay / built_in_step}
      low={0}
      high={1000}
      places={1}
      hint="As its manual gives it."
      on.change={put(Speaker { ..speaker, built_in_delay: value * built_in_step })}
    />
    <label class="beside-field">
      <input
        type="checkbox"
        checked={speaker.has_delay}
        on.change={put(Speaker { ..speaker, has_delay: checked })}
      />
      "Can be delayed"
    </label>
    <div class="row whole-row">
      <button data-tip="Add its twin on the other side" on.click={pieces.mirror_speaker(speaker)}>
        <Icon name={icons.flip_vertical_2}/>"Mirror"
      </button>
      <RemoveButton/>
    </div>
  </Details>
}

view PewDetails(pew: Pew) {
  live title = "Pew {pew.name}"

  fn put(changed: Pew) { store.change(plan => plan.put_pew(changed)) }

  <Details title={@title}>
    <NameField label="Name" name={pew.name} on.change={put(Pew { ..pew, name: value })}/>
    <NumberField
      label="Seats"
      owner={@title}
      unit=""
      number={pew.seats}
      low={1}
      high={12}
      on.change={put(Pew { ..pew, seats: value })}
    />
    <PlaceFields piece={:pew(pew.id)} owner={@title} place={pew.place} angle_label="Turned"/>
    <label class="beside-field">
      <input
        type="checkbox"
        checked={session.service.uses_pew(pew.id)}
        on.change={session.change_service(service => service.set_pew(pew.id, checked))}
      />
      "In use at {session.service.name}"
    </label>
    <div class="row whole-row"><RemoveButton/></div>
  </Details>
}

view PlaceFields(piece: Piece, owner: Str, place: Place, angle_label: Str) {
  fn move_to(to: Place) { store.change(plan => apply(edit plan, :move(piece, to))) }

  // A wall may have pushed the place that's shown, so each turn starts from the one that's saved.
  fn turn_to(angle: Int) {
    from = place_of(store.saved, piece) else return
    store.show_preview(:move(piece, Place { ..from, angle }))
  }

  <NumberField
    label="From the front wall"
    owner={owner}
    unit="m"
    number={place.x}
    low={0}
    high={store.plan.room.depth}
    places={2}
    on.change={move_to(Place { ..place, x: value })}
  />
  <NumberField
    label="From the left wall"
    owner={owner}
    unit="m"
    number={place.y}
    low={0}
    high={store.plan.room.width}
    places={2}
    on.change={move_to(Place { ..place, y: value })}
  />
  <DegreeSlider
    label={angle_label}
    degrees={place.angle}
    low={-180}
    high={180}
    on.slide={turn_to(value)}
    on.release={store.keep_preview()}
    on.interrupt={store.show_preview(none)}
  />
}

view RemoveButton() {
  <button class="ghost end" on.click={pieces.remove_selected()}>
    <Icon name={icons.trash_2}/>"Remove"
  </button>
}
