// The tools, and a line on how to use the chosen one.
import icons { Icon }
import ./gesture { Tool }
import ./hand

pub const tools: List<Tool> = [
  :wire, :bypass, :panel, :cloud(:haze), :cloud(:cumulus), :cloud(:storm), :erase, :carry,
]

pub table label(tool: Tool) -> Str {
  :wire        => "Wire"
  :bypass      => "Bypass"
  :panel       => "Panel"
  :cloud(kind) => kind.label
  :erase       => "Erase"
  :carry       => "Carry"
}

table hint(tool: Tool) -> Str {
  :wire            => "Drag across the plots to wire a chain. Drag from a chain's end to make it longer or shorter."
  :bypass          => "Click or drag over panels to fit bypasses, which let them drop out in the shade. Again to remove."
  :panel           => "Drag a panel to move it, wires and all. Click an empty plot to lay a loose one."
  :cloud(:haze)    => "Draw a wide, thin haze. It stops 40% of the light, which softens a tone, and may trip a bypass."
  :cloud(:cumulus) => "Draw a cumulus. It stops 80% of the light, which is enough to trip a bypass."
  :cloud(:storm)   => "Draw a storm. It stops all the light, and silences any chain that can't bypass it."
  :erase           => "Click or drag over panels to remove them. Click a cloud, clear of any panel, to remove that."
  :carry           => "Drag a cloud to carry it. The wind leaves it alone until you let go. Escape abandons it."
}

pub view Toolbar() {
  <div class="tools" role="group" aria-label="Tools">
    for i, tool in tools key i {
      <button class="ghost" aria-pressed={hand.tool == tool} on.click={hand.choose(tool)}>
        <ToolIcon tool={tool}/>
        {label(tool)}
      </button>
    }
  </div>
}

pub view Hint() {
  <p class="hint" class.objection={hand.objection is not none} role="status">
    if hand.objection is some(objection) { {objection} } else { {hint(hand.tool)} }
  </p>
}

view ToolIcon(tool: Tool) {
  match tool {
    :wire => <Icon name={icons.cable}/>
    :bypass => <Icon name={icons.redo_dot}/>
    :panel => <Icon name={icons.grid_3x3}/>
    :cloud(:haze) => <Icon name={icons.cloud_fog}/>
    :cloud(:cumulus) => <Icon name={icons.cloud}/>
    :cloud(:storm) => <Icon name={icons.cloud_lightning}/>
    :erase => <Icon name={icons.eraser}/>
    :carry => <Icon name={icons.hand}/>
  }
}
