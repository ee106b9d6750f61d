// The drawing tools, Undo and Redo.
import icons { Icon }
import ./album
import ./pen { Tool }

pub view Toolbar() {
  <div class="toolbar">
    <div class="segmented" role="group" aria-label="Tools">
      for tool in Tool.all {
        <button aria-pressed={tool == pen.tool} on.click={pen.choose(tool)}>
          <Icon name={icon_of(tool)}/>
          {tool.label}
        </button>
      }
    </div>
    <p class="hint">{pen.tool.hint}</p>
    <div class="history">
      <button
        class="ghost icon"
        aria-label="Undo"
        data-tip="Undo"
        disabled={not album.can_undo}
        on.click={album.go_back()}
      >
        <Icon name={icons.undo_2}/>
      </button>
      <button
        class="ghost icon"
        aria-label="Redo"
        data-tip="Redo"
        disabled={not album.can_redo}
        on.click={album.go_forward()}
      >
        <Icon name={icons.redo_2}/>
      </button>
    </div>
  </div>
}

fn icon_of(tool: Tool) -> icons.Drawing {
  match tool {
    :move => icons.hand
    :street => icons.pencil
    :main_road => icons.car_front
    :place => icons.map_pin
    :barrier => icons.construction
    :crossing => icons.footprints
    :eraser => icons.eraser
  }
}
