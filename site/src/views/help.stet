// A short lesson, for someone who has never been in a darkroom.
import icons { Icon }
import widgets/dialog
import widgets/shortcuts
import ../state/keys

const lessons = [
  (
    "Light makes paper dark.",
    "The clear parts of a negative print black. Exposures on the same patch add up, in any order, and none can be taken back.",
  ),
  (
    "Time and the lens trade places.",
    "A stop is a doubling of the light. So 8 seconds at f/5.6 is the same as 16 at f/8.",
  ),
  (
    "The filter sets the contrast.",
    "Higher grades push the highlights toward white and the shadows toward black. Middle gray stays where it is.",
  ),
  (
    "The card holds light back.",
    "Slide it between exposures to try several times on one strip. Raise it to shade part of a print without leaving a line.",
  ),
  (
    "Burn in, or hold back.",
    "To burn in a part, give it a larger share of the light, with the card over the rest. To hold it back, give it a smaller share, with the card over it for some of the time.",
  ),
  (
    "The wand dodges one spot.",
    "Its soft, round shadow keeps a dark subject lighter. Time with the wand still exposes the rest of the sheet, so take that time off the unshaded exposure.",
  ),
  (
    "The hole burns one in.",
    "Its board covers everything else, so only that spot gets the extra time. Drag either tool on the easel, or move it with its sliders or the arrow keys.",
  ),
  (
    "The developer needs its minute.",
    "Lift a print early and its blacks are weak. Leave it past two minutes and its whites start to fog.",
  ),
  (
    "Print it again, lighter or darker.",
    "On the viewing board, Print again gives a new sheet all of an old one's exposures, with the same light or up to a stop less or more.",
  ),
]

pub var is_open = false

pub view Help() {
  <button class="ghost small" on.click={@is_open = true}>
    <Icon name={icons.book_open}/>"How it works"
  </button>
  if @is_open {
    <dialog.Dialog aria-label="How printing works" on.close={@is_open = false}>
      <div class="stack">
        <div class="row">
          <h2>"How printing works"</h2>
          <button class="end" on.click={@is_open = false}>"Close"</button>
        </div>
        for (rule, detail) in lessons key rule {
          <p><b>"{rule} "</b><span class="muted">{detail}</span></p>
        }
        <h3>"Keys"</h3>
        <shortcuts.Sheet commands={keys.commands}/>
      </div>
    </dialog.Dialog>
  }
}
