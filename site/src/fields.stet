// The two kinds of field in which a draft is changed.
import unicode
import widgets/toasts
import ./desk
import ./naming { is_name, longest_name }

const name_rule = "A name has 1 to {longest_name} characters, and isn't blank."

// The draft follows each key, and has its old name whenever what's typed isn't one.
pub view NameField(label: Str, name: Str, on.rename: Text) {
  var typed: Text? = none
  var original = ""
  live is_refused = @typed is some(typed) and not is_name(unicode.trim(typed))

  fn take_in(text: Str) {
    if @typed is none { @original = name }
    @typed = text
    on.rename(if @is_refused { @original } else { unicode.trim(text) })
  }

  fn finish() {
    if @is_refused {
      toasts.show("{name_rule} That one stays as {name}.", kind: :warning)
    }

    @typed = none
    desk.finish_typing()
  }

  <div class="name">
    <label>
      {label}
      <input
        dir="auto"
        autocomplete="off"
        spellcheck="false"
        enterkeyhint="done"
        aria-invalid={@is_refused}
        value={@typed else name}
        on.input={take_in(value)}
        on.blur={finish()}
        on.keydown.enter={finish()}
      />
    </label>
    if @is_refused { <small class="danger" role="alert">{name_rule}</small> }
  </div>
}

// The first label stands for the number `first`, and the rest count up from there.
pub view Choice(
  label: Str,
  options: [Text],
  chosen: Int,
  on.choose: Int,
  first: Int = 0,
  owner: Str? = none,
) {
  <label>
    {label}
    <select
      aria-label={owner.map(whose => "{whose}: {label}")}
      value={chosen}
      on.change={on.choose(value)}
    >
      for index, option in options key index { <option value="{first + index}">{option}</option> }
    </select>
  </label>
}

pub view NumberChoice(
  label: Str,
  low: Int,
  high: Int,
  chosen: Int,
  on.choose: Int,
  owner: Str? = none,
) {
  <Choice
    label={label}
    owner={owner}
    options={List.filled_by(high - low + 1, index => "{low + index}")}
    first={low}
    chosen={chosen}
    on.choose={on.choose(value)}
  />
}
