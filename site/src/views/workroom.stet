// The room under its safelight.
import ./brief { Brief }
import ./easel { Easel }
import ./supplies { PaperButtons, Supplies }

pub view Workroom() {
  <div class="workroom">
    <aside class="wall" aria-label="Assignment"><Brief/><Supplies/></aside>
    <section class="bench" aria-label="Bench">
      <Easel/>
      <div class="actions"><PaperButtons/></div>
    </section>
  </div>
}
