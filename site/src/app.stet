// A storm recovery board, which ranks damaged phone towers by the service that they'd restore.
import icons { Icon }
import ./views/summary { Summary }

view Page() {
  <div class="page">
    <header class="top-bar dark">
      <h1><Icon name={icons.radio_tower}/>"Tower Restoration Board"</h1>
    </header>
    <main class="desk">
      <div class="workspace">
        <Summary/>
      </div>
    </main>
  </div>
}
