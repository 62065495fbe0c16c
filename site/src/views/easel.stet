// The easel, seen from above.
import ../rules/easel { height }
import ../rules/paper { Paper }
import ../state/carrier
import ../state/darkroom
import ../state/dials
import ./controls { tint }
import ./picture { NegativePicture }
import ./round_tool { RoundTool }
import ./sliding_card { SlidingCard }
import ./tally { Tally }

pub view Easel() {
  <div
    class="easel"
    class.loaded={darkroom.on_easel is not none}
    class.lit={dials.is_lit}
    style.--tint={tint(dials.setting.filter)}
  >
    <div class="window">
      if darkroom.on_easel is some(piece) { <Placed piece={piece} class="paper"/> }
      <div class="beam"><NegativePicture film={carrier.film}/></div>
      if dials.setting.tool().circle() is some(held) {
        <RoundTool key={dials.setting.chosen} held={held}/>
      } else {
        <SlidingCard/>
      }
      if darkroom.on_easel is some(piece) and darkroom.is_exposed {
        <Placed piece={piece}><Tally piece={piece}/></Placed>
      }
    </div>
  </div>
}

// A box over the part of the easel where the paper lies.
view Placed(piece: Paper, children: view(), ...div) {
  <div
    class="placed"
    style.top="{piece.cut.top() * 100 / height}%"
    style.height="{piece.cut.rows() * 100 / height}%"
    ...
  >
    children()
  </div>
}
