import widgets/tooltips { Tooltips }
import ./page/board { Board }
import ./page/cab { Cab }
import ./page/commands
import ./page/lookout { ViewButtons }

view Page() {
  <main class="light" on.keydown={commands.press(event)}>
    <div class="stage">
      <Board/>
      <div class="corner"><ViewButtons/></div>
    </div>
    <div class="panel">
      <header><h1>"Over Your Own Tail"</h1></header>
      <Cab/>
    </div>
    <Tooltips/>
  </main>
}
