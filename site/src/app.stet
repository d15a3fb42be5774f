import icons { Icon }
import widgets/tabs
import widgets/toasts
import widgets/tooltips
import ./rules/sites { Village }
import ./state/editor
import ./state/keys
import ./state/medals
import ./state/playback
import ./state/workshop
import ./views/accounts { Accounts }
import ./views/report { Report }
import ./views/brief { Brief }
import ./views/budget { Budget }
import ./views/help { Help }
import ./views/inspector { Inspector }
import ./views/map { SiteMap }
import ./views/timeline { Timeline }
import ./views/toolbar { Toolbar }

view Page() {
  <main on.keydown={keys.press(event)}>
    <Masthead/>
    <tabs.Panel id="villages" class="desk">
      <div class="board sheet">
        <div class="drawing-board"><Toolbar/><SiteMap/></div>
        <Timeline/>
      </div>
      <aside class="sidebar">
        <Budget/>
        if editor.selection is some(item) { <Inspector item={item}/> }
        if playback.outcome is some(outcome) { <Report outcome={outcome}/> }
        <Brief/>
      </aside>
      if not playback.is_playing and playback.outcome is some(outcome) {
        <Accounts outcome={outcome}/>
      }
    </tabs.Panel>
    if keys.shows_help { <Help/> }
    <toasts.ToastList/>
    <tooltips.Tooltips/>
  </main>
}

view Masthead() {
  <header class="masthead">
    <h1>"Water Combed From Fog"</h1>
    <tabs.Tabs
      id="villages"
      aria-label="Villages"
      items={Village.all}
      selected={workshop.village}
      on.select={editor.open_village(value)}
    >
      view label(village) {
        {village.site().name}
        <span class="pips" aria-hidden="true">
          for medal in medals.won_in(village) { <i></i> }
        </span>
      }
    </tabs.Tabs>
    <button
      class="ghost icon"
      aria-label="How it works"
      data-tip="How it works"
      on.click={keys.set_help(true)}
    >
      <Icon name={icons.circle_question_mark}/>
    </button>
  </header>
}
