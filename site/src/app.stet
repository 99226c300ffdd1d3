import icons { Icon }
import ./picture/stickers { Stickers }
import ./plan
import ./printing { PrintDialog }
import ./stage { Stage }
import ./toolbox { Census, Pens }
import ./traffic_panel { TrafficPanel }

var is_printing = false

view Page() {
  <main class="playroom light">
    <Stickers/>
    <Toolbar/>
    <Stage/>
    <p class="notice" id="notice" role="status">{plan.notice}</p>
    <aside>
      <Pens/>
      <TrafficPanel/>
      <section><h2>"Your town"</h2><Census/></section>
    </aside>
    if @is_printing { <PrintDialog on.close={@is_printing = false}/> }
  </main>
}

view Toolbar() {
  <header class="toolbar">
    <h1>"The Road Pen"</h1>
    <button class="ghost" disabled={not plan.can_undo} on.click={plan.step_back()}>
      <Icon name={icons.undo_2}/><span>"Undo"</span>
    </button>
    <button class="ghost" disabled={not plan.can_redo} on.click={plan.step_forward()}>
      <Icon name={icons.redo_2}/><span>"Redo"</span>
    </button>
    <button class="ghost" on.click={if plan.is_blank { plan.show_sample() } else { plan.clear() }}>
      if plan.is_blank {
        <Icon name={icons.house}/><span>"Sample town"</span>
      } else {
        <Icon name={icons.file}/><span>"Blank mat"</span>
      }
    </button>
    <button class="primary" on.click={@is_printing = true}>
      <Icon name={icons.printer}/><span>"Print"</span>
    </button>
  </header>
}
