// Ways to start afresh.
import icons { Icon }
import widgets/menus { Menu, MenuItem }
import ./opening
import ./samples { Sample }
import ./studio

pub view GardenMenu() {
  <Menu class="ghost" aria-label="Gardens">
    view label() {
      <Icon name={icons.sprout}/>
      <span class="wide-only">"Gardens"</span>
    }
    for sample in Sample.all {
      <MenuItem
        aria-label={sample.title}
        on.click={opening.offer(sample.garden(), "“{sample.title}”")}
      >
        <span class="choice">{sample.title}<small>{sample.blurb}</small></span>
      </MenuItem>
    }
    <hr/>
    <MenuItem
      disabled={studio.shown.clouds.is_empty()}
      on.click={studio.change(it => it.clouds = [])}
    >
      "Clear the sky"
    </MenuItem>
  </Menu>
}
