// The bar along the top of the page.
import icons { Icon }
import widgets/toasts
import ./desk
import ./help { HelpDialog }
import ./house_picker { HousePicker }
import ./moving
import ./service
import ./sharing { ShareDialog }
import ./wary

type Panel = houses | sharing | help

fn switch_wary(is_wanted: Bool) {
  wary.switch(is_wanted)
  if is_wanted and not wary.is_on {
    toasts.show(
      "Teddy can't find a tune that gets past a wary grown-up here, so the switch stays off. "
        + "A tune of your own that gets past will let it go on.",
      kind: :warning,
      duration: 8s,
    )
  }
}

pub view Masthead() {
  var panel: Panel? = none

  // Back can lead to the draft while Share is open.
  task close_sharing {
    run while desk.is_drafting and @panel == :sharing

    @panel = none
  }

  <header>
    <img src="/icon.svg" alt=""/>
    <hgroup>
      <h1>"Night Service to Bed"</h1>
      <p>"You're being carried in from the car, wide awake, and you intend to ride all the way."</p>
    </hgroup>
    <button class="house" aria-label="{desk.title}: change house" on.click={@panel = :houses}>
      <Icon name={icons.house}/><span>{desk.title}</span><Icon name={icons.chevron_down}/>
    </button>
    if desk.is_puzzle {
      <label class="wary">
        <input
          type="checkbox"
          role="switch"
          checked={wary.is_on}
          disabled={service.is_aboard}
          on.change={switch_wary(checked)}
        />
        "Wary grown-up"
      </label>
    }
    if desk.is_drafting {
      <span class="badge primary">"Draft"</span>
    } else {
      <label>
        <input
          type="checkbox"
          role="switch"
          checked={desk.is_free}
          on.change={moving.toggle_free_play()}
        />
        "Free play"
      </label>
      <button class="ghost" aria-label="Share" on.click={@panel = :sharing}>
        <Icon name={icons.share_2}/><span>"Share"</span>
      </button>
    }
    <button class="ghost" aria-label="How to play" on.click={@panel = :help}>
      <Icon name={icons.circle_question_mark}/><span>"How to play"</span>
    </button>
  </header>
  if @panel is some(panel) {
    match panel {
      :houses => <HousePicker on.close={@panel = none}/>
      :sharing => <ShareDialog on.close={@panel = none}/>
      :help => <HelpDialog on.close={@panel = none}/>
    }
  }
}
