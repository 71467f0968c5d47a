import ./keyboard { Keyboard }

view Page() {
  <main class="dark" on.keydown={keyboard.key_down(event)} on.keyup={keyboard.key_up(event)}>
    <h1>"After You, Maestro"</h1>
    <Keyboard/>
  </main>
}
