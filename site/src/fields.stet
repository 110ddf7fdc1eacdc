// The two kinds of field in which a draft is changed. Each is told the change that a value makes.
import unicode
import widgets/toasts
import ./desk
import ./draft { Change }
import ./keys { is_chord }
import ./naming { is_name, longest_name }
import ./typing

const name_rule = "A name has 1 to {longest_name} characters, and isn't blank."

// The draft follows each key, and has its old name whenever what's typed isn't one.
pub view NameField(label: Str, name: Str, change_for: fn(Text) -> Change) {
  var typed: Text? = none
  var original = ""
  live is_refused = @typed is some(typed) and not is_name(unicode.trim(typed))

  fn take_in(text: Str) {
    if @typed is none { @original = name }
    @typed = text
    meant: Text = if @is_refused { @original } else { unicode.trim(text) }
    desk.rebuild(change_for(meant), is_typed: true)
  }

  fn finish() {
    if @is_refused {
      toasts.show("{name_rule} That one stays as {name}.", kind: :warning)
    }

    @typed = none
    desk.finish_typing()
  }

  <div class="name">
    <label>
      {label}
      <input
        dir="auto"
        autocomplete="off"
        spellcheck="false"
        enterkeyhint="done"
        aria-invalid={@is_refused}
        value={@typed else name}
        on.input={take_in(value)}
        on.blur={finish()}
        on.keydown.enter={finish()}
      />
    </label>
    if @is_refused { <small class="danger" role="alert">{name_rule}</small> }
  </div>
}

// Chromium's own lists take this long a gap between keys as the start of another value.
const pause_ms = 1000.0

// Every list in the builder. A browser would take each key that's typed in a closed one as a choice
// of its own, and 11 as the second number that starts with 1, so this reads the keys itself.
// The first label stands for the number `first`, and the rest count up from there.
pub view OptionList(
  options: [Text],
  selected: Int,
  first: Int,
  change_for: fn(Int) -> Change,
  ...select,
) {
  var typed = ""
  var typed_at = 0.0

  fn press_key(event: KeyEvent) {
    if is_chord(event) or event.key.char_count() != 1 { return }
    if not desk.history.is_typing() or event.time_stamp - @typed_at > pause_ms {
      desk.finish_typing()
      @typed = ""
    }

    // A space opens the list, unless it's in the middle of a name.
    if event.key == " " and @typed.is_empty() { return }
    event.prevent_default()
    @typed += event.key
    @typed_at = event.time_stamp
    meant = typing.option_for(@typed, options, selected - first)

    // The values on the way, such as the 1 of 12, mustn't cost any stations.
    desk.take_back_keys()
    if meant is some(index) { desk.rebuild(change_for(first + index), is_typed: true) }
  }

  <select
    ...
    value={selected}
    on.change={desk.rebuild(change_for(value))}
    on.keydown={press_key(event)}
    on.blur={desk.finish_typing()}
  >
    for index, option in options key index { <option value="{first + index}">{option}</option> }
  </select>
}

pub view Choice(
  label: Str,
  options: [Text],
  selected: Int,
  change_for: fn(Int) -> Change,
  first: Int = 0,
  owner: Str? = none,
) {
  <label>
    {label}
    <OptionList
      aria-label={owner.map(whose => "{whose}: {label}")}
      options={options}
      first={first}
      selected={selected}
      change_for={change_for}
    />
  </label>
}

pub view NumberChoice(
  label: Str,
  low: Int,
  high: Int,
  selected: Int,
  change_for: fn(Int) -> Change,
  owner: Str? = none,
) {
  <Choice
    label={label}
    owner={owner}
    options={List.filled_by(high - low + 1, index => "{low + index}")}
    first={low}
    selected={selected}
    change_for={change_for}
  />
}
