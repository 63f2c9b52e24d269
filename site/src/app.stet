// Dice in a Frozen Second. The rules are in rules/, and the canvas's drawing is in picture/. The
// files beside this one have the page's state, which joins them to the views.
import widgets/dialog
import widgets/tooltips
import ./game
import ./keys
import ./looking
import ./overlay
import ./records
import ./rules/look_back { LookBack }
import ./save
import ./sound
import ./views/banner { Banner }
import ./views/chooser { Chooser }
import ./views/coach { Coach }
import ./views/controls { Controls }
import ./views/heading { Heading }
import ./views/help { Help }
import ./views/moments { Moments }
import ./views/orders { Orders }
import ./views/receipt { Receipt }
import ./views/stage { Stage }
import ./views/tracks { Tracks }

// Nothing but starting an evening changes dice that have landed. `answer` proves that of each
// request, and no handler can write the game in another way, or start an evening by itself.
claim never uses Storage.set except [save.submit, save.start, records.keep, sound.toggle]
claim never uses save.start except [Chooser, Receipt]

// An evening only counts as given up if the player was asked about that very one, and agreed.
claim before save.start(_, given_up) {
  if given_up is some(evening) { game.confirm_losing(evening) returned true }
}

// Nothing done in a look back reaches the saved game, or the best takings.
claim before save.submit(_) { not looking.is_open }
claim before records.keep(_, _) { save.submit(:resume_time) returned some(:done) }

// `open` proves that it leaves the open course alone, and nothing else starts a look back.
claim never uses LookBack.new except [looking.open]

view Page() {
  <main class="dark" on.pointerup={sound.wake()} on.keydown={keys.press(event)}>
    <Heading/>
    if looking.back is some(look) { <Banner course={look.course}/> }
    <Stage/>
    <Coach/>
    <aside>
      <Moments/>
      <Orders/>
      if looking.back is some(look) { <Tracks look={look}/> }
      <Controls/>
    </aside>
    match overlay.shown {
      some(:receipt) => <Receipt on.close={overlay.close()}/>
      some(:chooser) => <Chooser on.close={overlay.close()}/>
      some(:help) => <Help on.close={overlay.close()}/>
      none => {}
    }
    <dialog.ConfirmDialog/>
    <tooltips.Tooltips/>
  </main>
}
