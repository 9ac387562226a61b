// The choice of tool, ink and size.
import icons { Icon }
import ../rules/ink { Ink }
import ../rules/mark { Brush, Tool, most_scale }
import ./slider { Slider }

pub var brush = Brush { ink: :sapphire }

pub fn pick_tool(tool: Tool) { @brush.tool = tool }

// Someone who picks an ink means to draw with it.
fn pick_ink(ink: Ink) {
  @brush.ink = ink
  if @brush.tool == :eraser { @brush.tool = :brush }
}

table tip_for(tool: Tool) -> Str {
  :brush   => "Draws a line (B)"
  :feather => "Stamps a peacock’s feather (F)"
  :name    => "Places each guest’s name (N)"
  :eraser  => "Takes off this seat’s ink (E)"
}

// A switch's tip is on its label for a pointer, and on the switch itself for the focus.
const repeat_tip = "Makes each mark again every 18° round the fan."

const own_faces_tip =
  "Keeps ink to the faces that lean toward your seat. If both seats do, their inks never meet."

pub view Toolbar() {
  <section class="panel toolbar" aria-label="Tools">
    <div class="segmented" role="group" aria-label="Tool">
      for tool in Tool.all {
        <button
          aria-pressed={@brush.tool == tool}
          data-tip={tip_for(tool)}
          on.click={pick_tool(tool)}
        >
          <ToolIcon tool={tool}/>
          {tool.label}
        </button>
      }
    </div>
    <div class="swatches" role="group" aria-label="Ink">
      for ink in Ink.all {
        <button
          class="swatch"
          style.background-color={ink.color}
          aria-label="{ink.label} ink"
          data-tip={ink.label}
          aria-pressed={@brush.ink == ink}
          on.click={pick_ink(ink)}
        ></button>
      }
    </div>
    <label class="inline">
      "Size"
      <Slider min="1" max={most_scale} position={@brush.scale} on.input={@brush.scale = value}/>
    </label>
    <label class="inline" data-tip={repeat_tip}>
      <input
        type="checkbox"
        role="switch"
        data-tip={repeat_tip}
        disabled={@brush.tool == :name}
        checked={edit @brush.repeats}
      />
      "Repeat"
    </label>
    <label class="inline" data-tip={own_faces_tip}>
      <input
        type="checkbox"
        role="switch"
        data-tip={own_faces_tip}
        disabled={@brush.tool == :eraser}
        checked={edit @brush.own_faces_only}
      />
      "Own faces only"
    </label>
  </section>
}

view ToolIcon(tool: Tool) {
  match tool {
    :brush => <Icon name={icons.brush}/>
    :feather => <Icon name={icons.feather}/>
    :name => <Icon name={icons.signature}/>
    :eraser => <Icon name={icons.eraser}/>
  }
}
