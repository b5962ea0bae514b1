import ./page/board { Board }

view Page() {
  <main class="light">
    <div class="stage"><Board/></div>
  </main>
}
