// The room under its safelight.
import ./brief { Brief }
import ./easel { Easel }

pub view Workroom() {
  <div class="workroom">
    <aside class="wall" aria-label="Assignment"><Brief/></aside>
    <section class="bench" aria-label="Bench"><Easel/></section>
  </div>
}
