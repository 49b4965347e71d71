// A storm recovery board, which ranks damaged phone towers by the service that they'd restore.
import widgets/toasts
import widgets/tooltips
import ./views/cards { Cards }
import ./views/ranking { Ranking }
import ./views/summary { Summary }
import ./views/top_bar { TopBar }

view Page() {
  <div class="page">
    <TopBar/>
    <main class="desk">
      <div class="workspace">
        <Summary/>
        <Cards/>
      </div>
      <Ranking/>
    </main>
    <toasts.ToastList/>
    <tooltips.Tooltips/>
  </div>
}
