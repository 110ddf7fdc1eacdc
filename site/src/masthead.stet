// The bar along the top of the page.
import icons { Icon }
import ./desk
import ./house_picker { HousePicker }
import ./sharing { ShareDialog }

pub view Masthead() {
  var is_picking = false
  var is_sharing = false

  <header>
    <h1><img src="/icon.svg" alt=""/>"Night Service to Bed"</h1>
    <button
      class="house"
      aria-label="{desk.chosen.title}: change house"
      on.click={@is_picking = true}
    >
      <Icon name={icons.house}/>{desk.chosen.title}<Icon name={icons.chevron_down}/>
    </button>
    <label>
      <input
        type="checkbox"
        role="switch"
        checked={desk.is_free}
        on.change={desk.set_free(checked)}
      />
      "Free play"
    </label>
    <button class="ghost" on.click={@is_sharing = true}>
      <Icon name={icons.share_2}/><span>"Share"</span>
    </button>
  </header>
  if @is_sharing { <ShareDialog on.close={@is_sharing = false}/> }
  if @is_picking { <HousePicker on.close={@is_picking = false}/> }
}
