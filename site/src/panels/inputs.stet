// Fields that pass on only values which the plan can hold.
import browser
import unicode
import widgets/combobox
import ../rules/hall { Name, OutputName, max_name_letters }
import ../rules/units { decimal_text, read_entry }
import ../state/hooks
import ../state/refusals { Entry }

// A number that its field has taken, and the entry that it was read from.
pub data Offer { number: Int, entry: Entry }

// The number is a count of small units, of which `places` digits are shown after the point. An
// entry that's out of range is turned down with a reason, and the field goes back to what it was.
// `owner` is whose number it is, for a notice that outlasts the field. A caller that may object to
// a number that's in range takes `on.offer` in place of `on.change`.
pub view NumberField(
  label: Str,
  owner: Str = "",
  unit: Str,
  number: Int,
  low: Int,
  high: Int,
  places: Int = 0,
  hint: Str = "",
  on.change: Int,
  on.offer: Offer,
) {
  var input: Element? = none
  var refused: Text? = none

  task forget_refusal {
    restart on number

    @refused = none
  }

  fn allowed(text: Str) -> Text {
    "Enter {decimal_text(low, places)} to {decimal_text(high, places)}, in steps of {decimal_text(1, places)}"
      + if text.has(',') { ", with no comma." } else { "." }
  }

  fn enter(text: Str) {
    field = @input else panic("a field is drawn before it's typed in")
    subject = if owner.is_empty() { "{label}" } else { "{owner}: {label}" }
    entry = Entry { field, subject, typed: text }
    refusals.forget(field)
    if read_entry(text, places) is some(units) and low <= units <= high {
      @refused = none
      on.change(units)
      on.offer(Offer { number: units, entry })
    } else {
      @refused = text
      refusals.turn_down(entry, allowed(text))
    }
  }

  <label class={hooks.number_field}>
    {label}
    <span class="input">
      <input
        class={hooks.entry}
        aria-label={label}
        inputmode={if low < 0 { "text" } else { "decimal" }}
        value={decimal_text(number, places)}
        on.mount={@input = element}
        on.change={enter(value)}
      />
      <span class="unit">{unit}</span>
    </span>
    if @refused is some(text) {
      <small class="danger {hooks.reason}" role="alert">{allowed(text)}</small>
    } else if not hint.is_empty() {
      <small>{hint}</small>
    }
  </label>
}

// A blank entry leaves the name as it was.
pub view NameField(label: Str, name: Str, on.change: Name, ...input) {
  <label>
    {label}
    <input
      ...
      class={hooks.entry}
      maxlength={max_name_letters}
      value={name}
      on.change={if Name.of(unicode.trim(value)) is some(entered) { on.change(entered) }}
    />
  </label>
}

// It offers the names in use, and takes any other, or none.
pub view OutputField(name: Str, in_use: [Text], on.change: OutputName) {
  var typed: Text? = none

  task forget_typing {
    restart on name

    @typed = none
  }

  fn enter(text: Str) {
    if OutputName.of(unicode.trim(text)) is some(entered) { on.change(entered) }
    @typed = none
  }

  <div class="output">
    <label for="output">"Output"</label>
    <combobox.Combobox
      id="output"
      class={hooks.entry}
      aria-describedby="output-hint"
      placeholder="Its own"
      maxlength={max_name_letters}
      text={@typed else name}
      options={in_use}
      no_options=""
      popup_label="Outputs in use"
      on.input={@typed = value}
      on.change={enter(value)}
      on.pick={enter(value)}
    >
      view row(option) { <span class="option">{option}</span> }
    </combobox.Combobox>
    <small id="output-hint" class="muted">"Speakers on one output share their settings."</small>
  </div>
}

// `on.slide` comes while the thumb moves, `on.release` when it's let go, and `on.interrupt` if the
// browser takes the finger over, as it does to scroll.
pub view DegreeSlider(
  label: Str,
  degrees: Int,
  low: Int,
  high: Int,
  on.slide: Int,
  on.release,
  on.interrupt,
) {
  <label class="slider">
    <span>"{label} " <output>"{degrees}°"</output></span>
    <input
      type="range"
      class={hooks.slider}
      aria-label={label}
      min={low}
      max={high}
      step="5"
      value={degrees}
      on.input={on.slide(value)}
      on.change={on.release()}
      on.pointerup={on.release()}
      on.pointercancel={on.interrupt()}
    />
  </label>
}
