// The buttons and keys.
import icons { Icon }
import widgets/shortcuts
import ./hand { Tool }
import ./lab { Speed }
import ./session
import ./specimens { Slide }

pub type Action = use_tool(Tool) | toggle_pause | toggle_averages | undo_rinse

pub const commands: List<shortcuts.Command<Action>> = [
  shortcuts.Command { id: :use_tool(:draw), label: "Draw", keys: "1" },
  shortcuts.Command { id: :use_tool(:pour_min_d), label: "Pour MinD", keys: "2" },
  shortcuts.Command { id: :use_tool(:pour_min_e), label: "Pour MinE", keys: "3" },
  shortcuts.Command { id: :use_tool(:rinse), label: "Rinse", keys: "4" },
  shortcuts.Command { id: :toggle_pause, label: "Pause or play", keys: "p" },
  shortcuts.Command { id: :toggle_averages, label: "Waves or averages", keys: "a" },
  shortcuts.Command { id: :undo_rinse, label: "Undo rinse", keys: "u" },
]

pub fn run(chosen: Action) {
  match chosen {
    :use_tool(tool) => session.set_tool(tool)
    :undo_rinse => session.send(:undo_rinse)
    :toggle_averages => session.show_averages(not session.settings.shows_averages)
    :toggle_pause =>
      session.set_speed(if session.settings.speed == :paused { :normal } else { :paused })
  }
}

pub view Toolbar() {
  <div class="toolbar">
    <div class="segmented" role="group" aria-label="Tool">
      for tool in Tool.all {
        <button
          class="tool-{tool.name}"
          aria-pressed={session.settings.tool == tool}
          data-tip={tool.label}
          data-tip-keys="{Int(tool) + 1}"
          on.click={session.set_tool(tool)}
        >
          match tool {
            :draw => <Icon name={icons.brush}/>
            :pour_min_d | :pour_min_e => <Icon name={icons.pipette}/>
            :rinse => <Icon name={icons.eraser}/>
          }
          {tool.label}
        </button>
      }
    </div>
    <div class="segmented" role="group" aria-label="View">
      for (label, is_averages) in [("Waves", false), ("Averages", true)] key is_averages {
        <button
          aria-pressed={session.settings.shows_averages == is_averages}
          data-tip="Switch between the waves and their time average"
          data-tip-keys="A"
          on.click={session.show_averages(is_averages)}
        >
          {label}
        </button>
      }
    </div>
    <div class="segmented" role="group" aria-label="Speed">
      for speed in Speed.all {
        <button
          aria-label={speed.label}
          aria-pressed={session.settings.speed == speed}
          data-tip={speed.label}
          on.click={session.set_speed(speed)}
        >
          match speed {
            :paused => <Icon name={icons.pause}/>
            :normal => <Icon name={icons.play}/>
            :fast => <Icon name={icons.fast_forward}/>
          }
        </button>
      }
    </div>
    <div class="segmented">
      <button aria-pressed={session.shows_record} on.click={session.toggle_record()}>
        "Divisions"
      </button>
    </div>
  </div>
}

pub view UndoRinse() {
  <button
    class="small"
    data-tip="Bring back the last cell that was rinsed"
    data-tip-keys="U"
    on.click={run(:undo_rinse)}
  >
    <Icon name={icons.undo_2}/>
    "Undo rinse"
  </button>
}

pub view Slides() {
  <section aria-label="Slides">
    <h2>"Start from"</h2>
    <div class="slides">
      for slide in Slide.all {
        <button
          class="small"
          class.primary={session.slide == slide}
          aria-pressed={session.slide == slide}
          on.click={session.send(:show(slide))}
        >
          {slide.label}
        </button>
      }
      <button
        class="small"
        on.click={
          session.set_tool(:draw)
          session.send(:clear)
        }
      >
        "An empty dish"
      </button>
      if session.has_kept_dish {
        <button class="small" on.click={session.send(:go_back)}>
          <Icon name={icons.undo_2}/>
          "Back to my dish"
        </button>
      }
    </div>
    <label>
      <input
        type="checkbox"
        role="switch"
        checked={session.settings.fills}
        on.change={session.set_fills(checked)}
      />
      "Fill what I draw with both proteins"
    </label>
    <label>
      <input
        type="checkbox"
        role="switch"
        checked={session.cells_grow}
        on.change={session.set_growth(checked)}
      />
      "Cells grow"
    </label>
  </section>
}
