// A storm recovery board, which ranks damaged phone towers by the service that they'd restore.
import widgets/dialog
import widgets/tabs
import widgets/toasts
import widgets/tooltips
import ./state
import ./viewing { Tab }
import ./views/board_menu { BoardOpener }
import ./views/cards { Cards }
import ./views/help { Help, run_shortcut }
import ./views/notices { NoSites, Notices }
import ./views/ranking { Ranking }
import ./views/schedule { ScheduleTab }
import ./views/sending { SendDialog }
import ./views/site_editor { SiteEditor }
import ./views/situation { Situation }
import ./views/summary { Summary }
import ./views/time_editor { TimeEditor }
import ./views/top_bar { TopBar }
import ./views/villages { Villages }

// However another board arrives, it never replaces a dispatcher's own work without a question.
claim before state.replace_all(_) {
  dialog.confirm returned true or state.has_own_work returned false
}

view Page() {
  <div on.keydown={run_shortcut(event)}>
    <TopBar/>
    <Notices/>
    <main class="desk">
      <div class="workspace">
        <Summary/>
        <button class="to-ranking" on.click={Window.scroll_to("ranking-title")}>
          "What to do next ↓"
        </button>
        <tabs.Tabs
          id="views"
          aria-label="Views"
          items={Tab.all}
          selected={viewing.tab}
          on.select={viewing.show_tab(value)}
        >
          view label(item) { {item.label} }
        </tabs.Tabs>
        <tabs.Panel id="views">
          match viewing.tab {
            :network | :cards if state.board.sites.is_empty() => <NoSites/>
            :network => <Situation/>
            :cards => <Cards/>
            :schedule => <ScheduleTab/>
            :villages => <Villages/>
          }
        </tabs.Panel>
      </div>
      <Ranking/>
    </main>
    <SiteEditor/>
    <SendDialog/>
    <TimeEditor/>
    <BoardOpener/>
    <Help/>
    <dialog.ConfirmDialog/>
    <toasts.ToastList/>
    <tooltips.Tooltips/>
  </div>
}
