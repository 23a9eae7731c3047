// Egg Across the Canyon: a puzzle about trampolines that share their ropes.
import browser
import icons { Icon }
import widgets/dialog
import widgets/tabs
import widgets/toasts
import widgets/tooltips
import ./building
import ./carton { EggLog }
import ./controls { Controls }
import ./help { Help }
import ./icon_button { IconButton }
import ./keys
import ./picture/lettering { Lettering, OnCanvas }
import ./playback
import ./rules/delivery { dozen }
import ./saves
import ./stage { Stage }
import ./steps
import ./switching
import ./timing { Timing }
import ./transport { Transport }
import ./uncovering
import ./verdict { Verdict }
import ./workshop

with Lettering = OnCanvas {}

view Page() {
  <main class="light" on.keydown={keys.press_on_page(event)} on.mount={uncovering.watch(element)}>
    <Masthead/>
    <LevelTabs/>
    <tabs.Panel id="levels" class="level">
      <section class="board" aria-label="The canyon">
        <Stage/>
        <Transport/>
        <div role="status">
          if playback.is_at_end { <Verdict/> }
        </div>
        <Timing/>
      </section>
      <Controls/>
      if playback.shown is not none { <EggLog/> }
    </tabs.Panel>
    <dialog.ConfirmDialog/>
    <toasts.ToastList/>
    <tooltips.Tooltips/>
  </main>
}

view Masthead() {
  var shows_help = false

  <header>
    <h1>"Egg Across the Canyon"</h1>
    <IconButton label="Undo" disabled={not steps.can_undo} on.click={steps.undo()}>
      <Icon name={icons.undo_2}/>
    </IconButton>
    <IconButton label="Redo" disabled={not steps.can_redo} on.click={steps.redo()}>
      <Icon name={icons.redo_2}/>
    </IconButton>
    <IconButton label="Start over" on.click={building.replace_with(workshop.level.start)}>
      <Icon name={icons.eraser}/>
    </IconButton>
    <IconButton
      label={if saves.is_muted { "Turn the sound on" } else { "Turn the sound off" }}
      on.click={saves.toggle_sound()}
    >
      <Icon name={if saves.is_muted { icons.volume_x } else { icons.volume_2 }}/>
    </IconButton>
    <IconButton label="How to play" on.click={@shows_help = true}>
      <Icon name={icons.circle_question_mark}/>
    </IconButton>
    if @shows_help { <Help on.close={@shows_help = false}/> }
  </header>
}

view LevelTabs() {
  // There can be more tabs than fit. Only their row is scrolled, so that the page stays put.
  task show_open_tab {
    restart on workshop.level.id

    await next_draw()
    row = document.query_selector("[role=tablist]") else return
    tab = row.query_selector("[aria-selected=true]") else return
    (box, frame) = (tab.get_bounding_client_rect(), row.get_bounding_client_rect())
    row.scroll_left += min(box.left - frame.left, max(box.right - frame.right, 0.0))
  }

  <tabs.Tabs
    id="levels"
    aria-label="Canyons"
    items={saves.level_ids}
    selected={workshop.level.id}
    on.select={switching.open_level(value)}
  >
    view label(id) {
      level = saves.level_with(id) else return
      best = saves.best(level)
      <span class="title">{level.name}</span>
      if best > 0 {
        <span class="badge" class.success={best == dozen}>"{best}/{dozen}"</span>
      }
    }
  </tabs.Tabs>
}
