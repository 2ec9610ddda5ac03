// The gardener's tools, along the bottom of the window.
import icons { Icon }
import ./gardener { Tool }
import ./presses
import ./rules/tree { Variety }
import ./session

pub view Toolbar() {
  <div class="panel toolbar" role="group" aria-label="Tools">
    <ToolButton
      tool={:follow}
      label="Follow"
      tip="Click a bee, a blossom or an apple to follow one grain"
    >
      <Icon name={icons.search}/>
    </ToolButton>
    for variety in Variety.all {
      <ToolButton
        tool={:plant(variety)}
        label={variety.title}
        tip="Click to plant a tree, or drag for a row"
      >
        <i class="swatch {variety.name}"></i>
      </ToolButton>
    }
    <ToolButton tool={:hive} label="Hive" tip="Click to release 500 bees, which fly in spring">
      <Icon name={icons.hexagon}/>
    </ToolButton>
    <ToolButton tool={:clear} label="Clear" tip="Click or drag to take away trees and hives">
      <Icon name={icons.axe}/>
    </ToolButton>
  </div>
}

pub view UndoButton() {
  live can_undo = session.world.can_undo()

  <button class="undo" disabled={not @can_undo} on.click={presses.undo_unless_pressing()}>
    <Icon name={icons.undo_2}/>
    "Undo"
  </button>
}

view ToolButton(tool: Tool, label: Str, tip: Str, children: view()) {
  <button
    class="ghost"
    aria-label={label}
    aria-pressed={gardener.tool == tool}
    data-tip={tip}
    on.click={gardener.pick(tool)}
  >
    children()
    <span>{label}</span>
  </button>
}
