// The easel, seen from above.
import ../state/carrier
import ./picture { NegativePicture }

pub view Easel() {
  <div class="easel">
    <div class="window">
      <div class="beam"><NegativePicture film={carrier.film}/></div>
    </div>
  </div>
}
