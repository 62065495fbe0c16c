// The easel, seen from above.
import ../rules/card { height }
import ../rules/paper { Paper }
import ../state/carrier
import ../state/darkroom
import ./picture { NegativePicture }

pub view Easel() {
  <div class="easel" class.loaded={darkroom.on_easel is not none}>
    <div class="window">
      if darkroom.on_easel is some(piece) { <Placed piece={piece} class="paper"/> }
      <div class="beam"><NegativePicture film={carrier.film}/></div>
    </div>
  </div>
}

// A box over the part of the easel where the paper lies.
view Placed(piece: Paper, children: view(), ...div) {
  <div
    class="placed"
    style.top="{piece.cut.top() * 100 / height}%"
    style.height="{piece.cut.rows() * 100 / height}%"
    ...
  >
    children()
  </div>
}
