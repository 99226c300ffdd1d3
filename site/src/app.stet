import icons { Icon }
import ./commands
import ./help { HelpDialog }
import ./picture/stickers { Stickers }
import ./plan
import ./printing { PrintDialog }
import ./stage { Stage }
import ./toolbox { Census, Pens }
import ./traffic_panel { TrafficPanel }

view Page() {
  <main class="playroom light" on.keydown={commands.press(event)}>
    <Stickers/>
    <Toolbar/>
    <Stage/>
    <p class="notice" id="notice" role="status">{plan.notice}</p>
    <aside>
      <Pens/>
      <TrafficPanel/>
      <section><h2>"Your town"</h2><Census/></section>
    </aside>
    if commands.popup == :print { <PrintDialog on.close={commands.show(none)}/> }
    if commands.popup == :help { <HelpDialog on.close={commands.show(none)}/> }
  </main>
}

view Toolbar() {
  <header class="toolbar">
    <h1>"The Road Pen"</h1>
    if plan.is_blank {
      <button class="ghost" on.click={plan.show_sample()}>
        <Icon name={icons.house}/><span>"Sample town"</span>
      </button>
    }
    <button class="ghost" disabled={not plan.can_undo} on.click={plan.step_back()}>
      <Icon name={icons.undo_2}/><span>"Undo"</span>
    </button>
    <button class="ghost" disabled={not plan.can_redo} on.click={plan.step_forward()}>
      <Icon name={icons.redo_2}/><span>"Redo"</span>
    </button>
    <button class="ghost" disabled={plan.is_blank} on.click={plan.clear()}>
      <Icon name={icons.file}/><span>"Blank mat"</span>
    </button>
    <button class="ghost" on.click={commands.show(:help)}>
      <Icon name={icons.circle_question_mark}/><span>"Help"</span>
    </button>
    <button class="primary" on.click={commands.show(:print)}>
      <Icon name={icons.printer}/><span>"Print"</span>
    </button>
  </header>
}
