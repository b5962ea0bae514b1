import ./page/board { Board }
import ./page/cab { Cab }
import ./page/commands

view Page() {
  <main class="light" on.keydown={commands.press(event)}>
    <div class="stage"><Board/></div>
    <div class="panel">
      <header><h1>"Over Your Own Tail"</h1></header>
      <Cab/>
    </div>
  </main>
}
