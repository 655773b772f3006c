// The tunnel from the side, with a nut on its floor for each loose piece.
import ../../share/verdicts { Status, Verdict }

const nuts_in_a_row = 15
const most_nuts = 2 * nuts_in_a_row
const most_rings = 10

pub view TunnelDrawing(shown: Verdict, latest: Status) {
  // The statement beside it says the same in words.
  <svg class="tunnel" viewBox="0 0 640 200" aria-hidden="true">
    <Duct/>
    <Model/>
    <Fan/>
    if shown is :clear { <Streamlines/> }
    if shown is :unbalanced {
      <LoosePieces count={latest.loose}/>
      <AwaitingPieces count={latest.awaiting}/>
      <MissingPieces count={latest.missing}/>
    }
  </svg>
}

view Duct() {
  <path
    class="air"
    d="M8 8H60C120 8 120 38 180 38H440L580 18H632V182H580L440 162H180C120 162 120 192 60 192H8Z"
  />
  <path class="wall" d="M8 8H60C120 8 120 38 180 38H440L580 18H632"/>
  <path class="wall" d="M8 192H60C120 192 120 162 180 162H440L580 182H632"/>
  <path class="faint" d="M22 8V192M44 8V192M180 38V162M440 38V162"/>
  for cell in 1..12 {
    <line class="faint" x1="22" x2="44" y1={4 + 16 * cell} y2={4 + 16 * cell}/>
  }
}

view Model() {
  <path class="wall" d="M380 90H414V38"/>
  <path
    class="solid"
    d="M222 91Q232 79 258 79H352L376 54H388L380 84V93L346 100H256Q232 100 222 91Z"
  />
  <path class="solid" d="M278 98H314L340 119H326Z"/>
}

view Fan() {
  <path class="solid" d="M568 100Q576 88 596 88H622V112H596Q576 112 568 100Z"/>
  <path
    class="solid"
    d="M598 90Q584 52 596 26H610Q616 58 608 90ZM598 110Q590 142 596 174H610Q622 148 608 110Z"
  />
}

view Streamlines() {
  <path class="stream" d="M54 36C120 36 124 54 186 54S300 46 400 47S520 44 578 40"/>
  <path class="stream" d="M54 78C120 78 150 82 196 80S250 67 346 68"/>
  <path class="stream" d="M54 122C120 122 150 112 200 112S280 131 350 130S500 126 578 130"/>
  <path class="stream" d="M54 164C120 164 124 146 186 146S340 148 420 147S520 156 578 160"/>
}

view LoosePieces(count: Int) {
  for i in 0..min(count, most_nuts) {
    (x, y) = (198 + 16 * (i % nuts_in_a_row), 153 - 14 * (i / nuts_in_a_row))
    <path
      class="nut"
      transform="translate({x} {y})"
      d="M-7 0L-3.5 -6H3.5L7 0L3.5 6H-3.5ZM-2.5 0a2.5 2.5 0 1 0 5 0a2.5 2.5 0 1 0 -5 0"
    />
  }
  if count > 0 {
    <text class="loose" x="310" y="186">"{count.with_commas()} loose"</text>
  }
}

view AwaitingPieces(count: Int) {
  for i in 0..min(count, most_rings) { <circle class="ring" cx={250 + 12 * i} cy="89" r="4.5"/> }
  if count > 0 {
    <text class="awaiting" x="310" y="26">"{count.with_commas()} to confirm"</text>
  }
}

// Nobody knows where these are, so they have only a label.
view MissingPieces(count: Int) {
  if count > 0 {
    <text class="missing" x="276" y="65">"{count.with_commas()} missing"</text>
  }
}
