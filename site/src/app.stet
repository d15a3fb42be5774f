import widgets/tabs
import ./rules/sites { Village }
import ./views/land { Land }

var village = Village.caleta

view Page() {
  <main>
    <header class="masthead">
      <h1>"Water Combed From Fog"</h1>
      <tabs.Tabs
        id="villages"
        aria-label="Villages"
        items={Village.all}
        selected={@village}
        on.select={@village = value}
      >
        view label(choice) { {choice.site().name} }
      </tabs.Tabs>
    </header>
    <tabs.Panel id="villages">
      <div class="map"><Land terrain={@village.site().terrain}/></div>
      <p class="story">{@village.site().story}</p>
    </tabs.Panel>
  </main>
}
