import icons { Icon }
import ./hand { Tool }

pub view Toolbar() {
  <div class="tools" role="group" aria-label="Tools">
    for tool in Tool.all {
      <button aria-pressed={hand.tool == tool} on.click={hand.pick_up(tool)}>
        <ToolIcon tool={tool}/>
        {tool.label}
      </button>
    }
    <button disabled={not hand.can_undo} on.click={hand.undo()}>
      <Icon name={icons.undo_2}/>
      "Undo"
    </button>
  </div>
}

view ToolIcon(tool: Tool) {
  match tool {
    :putter => <Icon name={icons.circle_dot}/>
    :wall => <Icon name={icons.pencil}/>
    :slope => <Icon name={icons.mountain}/>
    :sand => <Icon name={icons.grip}/>
    :hole => <Icon name={icons.circle_x}/>
    :ruler => <Icon name={icons.ruler}/>
    :eraser => <Icon name={icons.eraser}/>
  }
}
