// The draft's lines, each with its limits under its loop.
import icons { Icon }
import ./blueprint { looping_noises, most_noise_lines }
import ./desk
import ./draft { Change }
import ./fields { Choice, NumberChoice }
import ./limits { Limit, with_limit }
import ./line { Line, longest_loop, shortest_loop }
import ./loop_view { LoopView }

live noise_lines = desk.house.lines.size - 1

pub view LinesEditor() {
  fn add() {
    desk.rebuild(:add_line)
    Window.focus("station-{@noise_lines}-0")
  }

  for index, arranged in desk.tune.loops key index {
    <div class="line">
      <LoopView index={index} arranged={arranged}/>
      <div class="limits">
        if not arranged.line.is_yours() { <Route index={index} limits={arranged.line}/> }
        <Lengths index={index} limits={arranged.line}/>
      </div>
      if not arranged.line.is_yours() and @noise_lines > 1 {
        <button class="ghost small" on.click={desk.rebuild(:remove_line(index))}>
          <Icon name={icons.trash_2}/>"Remove {arranged.line.sound.label}"
        </button>
      }
    </div>
  }
  if @noise_lines < most_noise_lines {
    <button class="add" on.click={add()}><Icon name={icons.plus}/>"Add a line"</button>
  } else {
    <p>"There's room for {most_noise_lines} noise lines."</p>
  }
}

// Which noise a line has, and where it's heard.
view Route(index: Size, limits: Line) {
  live stops = desk.house.stops.map(stop => stop.name)
  live noises = looping_noises.filter(noise => {
    noise == desk.house.lines[index].sound or desk.house.lines.all(each => each.sound != noise)
  })

  <Choice
    label="Noise"
    owner={limits.sound.label}
    options={@noises.map(noise => "{noise.label}")}
    selected={@noises.find(limits.sound) else panic("that noise doesn't loop")}
    change_for={number => change(index, :noise(@noises[number]))}
  />
  <Choice
    label="First stop"
    owner={limits.sound.label}
    options={@stops}
    selected={limits.first_stop}
    change_for={stop => change(index, :stop(:low, stop))}
  />
  <Choice
    label="Last stop"
    owner={limits.sound.label}
    options={@stops}
    selected={limits.last_stop}
    change_for={stop => change(index, :stop(:high, stop))}
  />
}

view Lengths(index: Size, limits: Line) {
  <NumberChoice
    label="Shortest"
    owner={limits.sound.label}
    low={shortest_loop}
    high={longest_loop}
    selected={limits.shortest}
    change_for={length => change(index, :length(:low, length))}
  />
  <NumberChoice
    label="Longest"
    owner={limits.sound.label}
    low={shortest_loop}
    high={longest_loop}
    selected={limits.longest}
    change_for={length => change(index, :length(:high, length))}
  />
  if not limits.is_yours() {
    <NumberChoice
      label="May sound"
      owner={limits.sound.label}
      low={1}
      high={longest_loop}
      selected={limits.allowance}
      change_for={count => change(index, :allowance(count))}
    />
  }
}

// This and the noises on offer go by the desk's line, since the one that's drawn may have been
// changed by a value that was only half typed.
fn change(index: Size, limit: Limit) -> Change {
  :line(index, with_limit(desk.house.lines[index], limit))
}
