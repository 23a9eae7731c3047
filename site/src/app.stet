// Egg Across the Canyon: a puzzle about trampolines that share their ropes.
import widgets/tabs
import ./controls { Controls }
import ./rules/levels { levels }
import ./stage { Stage }
import ./workshop

view Page() {
  <main class="light">
    <header>
      <h1>"Egg Across the Canyon"</h1>
    </header>
    <LevelTabs/>
    <tabs.Panel id="levels" class="level">
      <section class="board" aria-label="The canyon"><Stage/></section>
      <Controls/>
    </tabs.Panel>
  </main>
}

view LevelTabs() {
  <tabs.Tabs
    id="levels"
    aria-label="Canyons"
    items={List.filled_by(levels.size, index => Int(index))}
    selected={workshop.level_index}
    on.select={workshop.open_level(value)}
  >
    view label(index) { <span class="title">{levels[index].name}</span> }
  </tabs.Tabs>
}
