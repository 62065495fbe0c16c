// The target print, and what each negative has to teach.
import ../rules/paper { Cut, Paper }
import ../scenes/scene { Scene }
import ../state/carrier
import ../state/darkroom
import ./picture { PrintPicture }

pub table title(of: Scene) -> Str {
  :lighthouse => "Lighthouse"
  :woods      => "Misty wood"
  :pears      => "Three pears"
  :lake       => "Mountain lake"
  :owl        => "Owl and moon"
}

table goal(of: Scene) -> Str {
  :lighthouse => "Find the time"
  :woods      => "Wake a flat negative"
  :pears      => "Tame a harsh negative"
  :lake       => "Burn in the sky"
  :owl        => "Dodge and burn"
}

table advice(of: Scene) -> Str {
  :lighthouse => "This negative prints well at grade 2. Try five bands of 4 seconds at f/8, and find the one that looks most like the target. More light makes a darker print."
  :woods      => "Mist made this negative thin and flat, so it prints fast and muddy. Close the lens to f/11, find the time by the middle grays, and then try a harder filter."
  :pears      => "Window light made this negative dense and harsh. Open the lens to f/5.6, and find a filter soft enough to hold both the pale pear and the dark wall."
  :lake       => "The sky needs more light than the lake. At f/8, find the time and the filter for the water. Then raise the card, shade the land from the bottom, and expose the sky again."
  :owl        => "At f/8, find the time and the filter for the sky. For part of that time, hold back the owl with the medium wand, at 30% across and 55% down. Then burn in the moon through the small hole, at 75% across and 30% down."
}

pub view TargetPicture(cut: Cut = :sheet) {
  live target = darkroom.job.target()

  <PrintPicture
    piece={Paper { ..@target.paper, cut }}
    bath={@target.bath}
    film={carrier.film}
    label="The target print"
  />
}

pub view Brief() {
  <figure>
    <figcaption>"Target print, frame {darkroom.job.frame.number}"</figcaption>
    <div class="mount"><TargetPicture/></div>
  </figure>
  <div>
    <h2>{goal(darkroom.job.scene)}</h2>
    <p>{advice(darkroom.job.scene)}</p>
  </div>
}
