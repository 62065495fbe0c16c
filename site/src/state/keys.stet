// Keyboard shortcuts, which let one hand run the timer while the other moves the card.
import widgets/shortcuts { Command }
import ./dials

pub type Key = expose | cover_more | cover_less | develop

pub const commands = [
  Command { id: Key.expose, label: "Expose", keys: "e" },
  Command { id: Key.cover_more, label: "Slide the card in", keys: "]" },
  Command { id: Key.cover_less, label: "Slide the card out", keys: "[" },
  Command { id: Key.develop, label: "Develop", keys: "d" },
]

var listener = shortcuts.Listener()

pub fn press(event: KeyEvent) {
  pressed = @listener.press(event, commands) else return
  match pressed {
    :expose => if not event.repeat { dials.expose() }
    :cover_more => dials.slide_card(dials.setting.card.reach + 1)
    :cover_less => dials.slide_card(dials.setting.card.reach - 1)
    :develop => dials.develop()
  }
}
