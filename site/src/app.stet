import widgets/tabs
import widgets/toasts
import widgets/tooltips
import ./rules/sites { Village }
import ./state/editor
import ./state/workshop
import ./views/budget { Budget }
import ./views/inspector { Inspector }
import ./views/map { SiteMap }
import ./views/timeline { Timeline }
import ./views/toolbar { Toolbar }

view Page() {
  <main>
    <Masthead/>
    <tabs.Panel id="villages" class="desk">
      <div class="board sheet">
        <Toolbar/>
        <SiteMap/>
        <Timeline/>
      </div>
      <aside class="sidebar">
        <Budget/>
        if editor.selection is some(item) { <Inspector item={item}/> }
        <p class="story">{workshop.site.story}</p>
      </aside>
    </tabs.Panel>
    <toasts.ToastList/>
    <tooltips.Tooltips/>
  </main>
}

view Masthead() {
  <header class="masthead">
    <h1>"Water Combed From Fog"</h1>
    <tabs.Tabs
      id="villages"
      aria-label="Villages"
      items={Village.all}
      selected={workshop.village}
      on.select={editor.open_village(value)}
    >
      view label(village) { {village.site().name} }
    </tabs.Tabs>
  </header>
}
