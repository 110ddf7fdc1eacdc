// The draft's lines, each with its limits under its loop.
import icons { Icon }
import ./blueprint { looping_noises, most_noise_lines }
import ./desk
import ./fields { Choice, NumberChoice }
import ./line { Line, longest_loop, shortest_loop }
import ./loop_view { LoopView }

live noise_lines = desk.house.lines.size - 1

pub view LinesEditor() {
  fn add() {
    desk.rebuild(:add_line)
    Window.focus("station-{@noise_lines}-0")
  }

  for index, shown in desk.tune.loops key index {
    <div class="line">
      <LoopView index={index} shown={shown}/>
      <div class="limits">
        if not shown.line.is_yours() { <Route index={index}/> }
        <Lengths index={index}/>
      </div>
      if not shown.line.is_yours() and @noise_lines > 1 {
        <button class="ghost small" on.click={desk.rebuild(:remove_line(index))}>
          <Icon name={icons.trash_2}/>"Remove {shown.line.sound.label}"
        </button>
      }
    </div>
  }
  if @noise_lines < most_noise_lines {
    <button class="add" on.click={add()}><Icon name={icons.plus}/>"Add a line"</button>
  } else {
    <p>"There's room for {most_noise_lines} noise lines."</p>
  }
}

// Which noise a line has, and where it's heard. One end of a range pushes the other along.
// Here and in Lengths, the limits come from the desk, since those that are drawn may have been
// pushed by a value that was only half typed.
view Route(index: Size) {
  live limits = desk.house.lines[index]
  live stops = desk.house.stops.map(stop => stop.name)
  live noises = looping_noises.filter(noise => {
    noise == @limits.sound or desk.house.lines.all(each => each.sound != noise)
  })

  <Choice
    label="Noise"
    owner={@limits.sound.label}
    options={@noises.map(noise => "{noise.label}")}
    chosen={@noises.find(@limits.sound) else panic("that noise doesn't loop")}
    on.choose={set(index, Line { ..@limits, sound: @noises[value] })}
  />
  <Choice
    label="First stop"
    owner={@limits.sound.label}
    options={@stops}
    chosen={@limits.first_stop}
    on.choose={set(index, Line {
      ..@limits,
      first_stop: value,
      last_stop: max(@limits.last_stop, value),
    })}
  />
  <Choice
    label="Last stop"
    owner={@limits.sound.label}
    options={@stops}
    chosen={@limits.last_stop}
    on.choose={set(index, Line {
      ..@limits,
      first_stop: min(@limits.first_stop, value),
      last_stop: value,
    })}
  />
}

view Lengths(index: Size) {
  live limits = desk.house.lines[index]

  <NumberChoice
    label="Shortest"
    owner={@limits.sound.label}
    low={shortest_loop}
    high={longest_loop}
    chosen={@limits.shortest}
    on.choose={set(index, Line {
      ..@limits,
      shortest: value,
      longest: max(@limits.longest, value),
    })}
  />
  <NumberChoice
    label="Longest"
    owner={@limits.sound.label}
    low={shortest_loop}
    high={longest_loop}
    chosen={@limits.longest}
    on.choose={set(index, Line {
      ..@limits,
      shortest: min(@limits.shortest, value),
      longest: value,
    })}
  />
  if not @limits.is_yours() {
    <NumberChoice
      label="May sound"
      owner={@limits.sound.label}
      low={1}
      high={longest_loop}
      chosen={@limits.allowance}
      on.choose={set(index, Line { ..@limits, allowance: value })}
    />
  }
}

fn set(index: Size, limits: Line) { desk.rebuild(:line(index, limits)) }
