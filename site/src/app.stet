import widgets/tabs
import widgets/toasts
import widgets/tooltips
import ./rules/sites { Village }
import ./state/editor
import ./state/medals
import ./state/playback
import ./state/workshop
import ./views/accounts { Accounts }
import ./views/report { Report }
import ./views/brief { Brief }
import ./views/budget { Budget }
import ./views/inspector { Inspector }
import ./views/map { SiteMap }
import ./views/timeline { Timeline }
import ./views/toolbar { Toolbar }

view Page() {
  <main>
    <Masthead/>
    <tabs.Panel id="villages" class="desk">
      <div class="board sheet">
        <Toolbar/>
        <SiteMap/>
        <Timeline/>
      </div>
      <aside class="sidebar">
        <Budget/>
        if editor.selection is some(item) { <Inspector item={item}/> }
        if playback.outcome is some(outcome) { <Report outcome={outcome}/> }
        <Brief/>
      </aside>
      if not playback.is_playing and playback.outcome is some(outcome) {
        <Accounts outcome={outcome}/>
      }
    </tabs.Panel>
    <toasts.ToastList/>
    <tooltips.Tooltips/>
  </main>
}

view Masthead() {
  <header class="masthead">
    <h1>"Water Combed From Fog"</h1>
    <tabs.Tabs
      id="villages"
      aria-label="Villages"
      items={Village.all}
      selected={workshop.village}
      on.select={editor.open_village(value)}
    >
      view label(village) {
        {village.site().name}
        <span class="pips" aria-hidden="true">
          for medal in medals.won_in(village) { <i></i> }
        </span>
      }
    </tabs.Tabs>
  </header>
}
