// Egg Across the Canyon: a puzzle about trampolines that share their ropes.
import browser
import icons { Icon }
import widgets/tabs
import widgets/toasts
import widgets/tooltips
import ./controls { Controls }
import ./carton { EggLog }
import ./help { Help }
import ./icon_button { IconButton }
import ./keys
import ./picture/lettering { Lettering, OnCanvas }
import ./playback
import ./rules/delivery { dozen }
import ./rules/levels { levels }
import ./saves
import ./stage { Stage }
import ./timing { Timing }
import ./transport { Transport }
import ./uncovering
import ./verdict { Verdict }
import ./workshop

with Lettering = OnCanvas {}

view Page() {
  <main class="light" on.keydown={keys.press_on_page(event)} on.mount={uncovering.watch(element)}>
    <Masthead/>
    <LevelTabs/>
    <tabs.Panel id="levels" class="level">
      <section class="board" aria-label="The canyon">
        <Stage/>
        <Transport/>
        <div role="status">
          if playback.is_at_end { <Verdict/> }
        </div>
        <Timing/>
      </section>
      <Controls/>
      if playback.shown is not none { <EggLog/> }
    </tabs.Panel>
    <toasts.ToastList/>
    <tooltips.Tooltips/>
  </main>
}

view Masthead() {
  var shows_help = false

  <header>
    <h1>"Egg Across the Canyon"</h1>
    <IconButton label="Undo" disabled={not workshop.history.can_undo()} on.click={workshop.undo()}>
      <Icon name={icons.undo_2}/>
    </IconButton>
    <IconButton label="Redo" disabled={not workshop.history.can_redo()} on.click={workshop.redo()}>
      <Icon name={icons.redo_2}/>
    </IconButton>
    <IconButton label="Start over" on.click={workshop.replace_with(workshop.level.start)}>
      <Icon name={icons.eraser}/>
    </IconButton>
    <IconButton
      label={if saves.is_muted { "Turn the sound on" } else { "Turn the sound off" }}
      on.click={saves.toggle_sound()}
    >
      <Icon name={if saves.is_muted { icons.volume_x } else { icons.volume_2 }}/>
    </IconButton>
    <IconButton label="How to play" on.click={@shows_help = true}>
      <Icon name={icons.circle_question_mark}/>
    </IconButton>
    if @shows_help { <Help on.close={@shows_help = false}/> }
  </header>
}

view LevelTabs() {
  <tabs.Tabs
    id="levels"
    aria-label="Canyons"
    items={List.filled_by(levels.size, index => Int(index))}
    selected={workshop.level_index}
    on.select={workshop.open_level(value)}
  >
    view label(index) {
      best = saves.best(levels[index])
      <span class="title">{levels[index].name}</span>
      if best > 0 {
        <span class="badge" class.success={best == dozen}>"{best}/{dozen}"</span>
      }
    }
  </tabs.Tabs>
}
