// The draft's title, its limit on suspicion, and its stops.
import icons { Drawing, Icon }
import widgets/list_keys
import ./blueprint { house_noises, least_patience, most_patience }
import ./desk
import ./fields { NameField, NumberChoice, OptionList }
import ./house { Event, Offset, Stop, steps_per_stop }
import ./keys { is_chord }
import ./pictures
import ./sight { Sight }

const events = [Event.glance]
  + house_noises.map(sound => Event.noise(sound))
  + Sight.all.map(thing => Event.sight(thing))

const event_labels: List<Text> = ["Nothing"] + events.map(each => label_of(each))

pub view HouseEditor() {
  <div class="part">
    <NameField label="Title" name={desk.title} change_for={title => :title(title)}/>
    <NumberChoice
      label="Limit on suspicion"
      low={least_patience}
      high={most_patience}
      selected={desk.house.patience}
      change_for={limit => :patience(limit)}
    />
  </div>
  <p>
    "Press a step to choose what happens there. A house needs three different sights. "
    <span class="wide-only">"The left and right keys go from step to step."</span>
  </p>
  for index, stop in desk.house.stops key index { <StopEditor index={index} stop={stop}/> }
}

view StopEditor(index: Size, stop: Stop) {
  <div class="part">
    <NameField label="Stop {index + 1}" name={stop.name} change_for={name => :name(index, name)}/>
    <label class="tickle">
      <input
        type="checkbox"
        aria-label="{stop.name}: Ticklish"
        checked={stop.tickle > 1}
        on.change={desk.rebuild(:tickle(index, checked))}
      />
      "Ticklish"
    </label>
    <div class="slots" role="toolbar" aria-label="The steps at {stop.name}">
      for offset in 0..steps_per_stop { <Slot index={index} stop={stop} offset={offset}/> }
    </div>
  </div>
}

// A sight's name comes first, so that typing it finds it.
fn label_of(happening: Event) -> Text {
  match happening {
    :glance => "Glance"
    :noise(sound) => "{sound.label}, loudness {sound.loudness}"
    :sight(thing) => "{thing.name[..1].upper_ascii()}{thing.name[1..]}: {thing.label}"
  }
}

fn icon_of(happening: Event) -> Drawing {
  match happening {
    :glance => icons.eye
    :noise(sound) => pictures.of_sound(sound)
    :sight(thing) => pictures.of_sight(thing)
  }
}

// One step. It's the browser's own select, which shows a picture in place of its words.
view Slot(index: Size, stop: Stop, offset: Offset) {
  live happening = stop.events.first_where(((at, _)) => at == offset)?.1
  live selected: Int = if @happening is some(happening) {
    events.find(happening) else panic("that event isn't offered")
  } else {
    -1
  }

  fn press_key(event: KeyEvent) {
    if is_chord(event) or event.key is not ("ArrowLeft" | "ArrowRight") { return }
    move = list_keys.move_for(event.key, :row) else return
    next = list_keys.item_after(move, offset, steps_per_stop, :wrap, _ => true) else return
    event.prevent_default()
    Window.focus("slot-{index}-{next}")
  }

  <div
    class="slot"
    class.watched={@happening is some(:glance)}
    class.noisy={@happening is some(:noise(_))}
    class.scenic={@happening is some(:sight(_))}
    on.keydown={press_key(event)}
  >
    <OptionList
      class="events"
      id="slot-{index}-{offset}"
      aria-label="{stop.name}: step {offset + 1}"
      tabindex={if offset == 0 { 0 } else { -1 }}
      options={event_labels}
      first={-1}
      selected={@selected}
      change_for={number => :event(index, offset, events.get(number))}
    />
    <span aria-hidden="true">
      if @happening is some(happening) { <Icon name={icon_of(happening)}/> } else { "{offset + 1}" }
    </span>
  </div>
}
