// You, as seen by anyone who looks closely. It's drawn inside an SVG, around the origin.

pub type Expression = innocent | straining | giggling | snoring | caught

table mouth(expression: Expression) -> Str {
  :innocent           => "M -5 10 Q 1 14 7 8"
  :straining          => "M -8 11 q 2 -3 4 0 t 4 0 t 4 0 t 4 0"
  :giggling           => "M -8 7 H 8 A 8 9 0 0 1 -8 7 Z"
  :snoring or :caught => "M -3 11 a 3 4 0 1 0 6 0 a 3 4 0 1 0 -6 0"
}

pub view Passenger(expression: Expression, is_eye_open: Bool) {
  <g class="passenger {expression.name}">
    <circle class="head" r="22"/>
    <path
      class="cap"
      d="M -22 -8 Q -18 -33 6 -31 Q 24 -30 31 -13 L 20 -17 L 22 -8 Q 0 -19 -22 -8 Z"
    />
    <circle class="bobble" cx="31" cy="-11" r="5"/>
    <circle class="cheek" cx="-14" cy="7" r="4"/>
    <circle class="cheek" cx="14" cy="7" r="4"/>
    <Eye x={-8} is_open={expression == :caught}/>
    <Eye x={8} is_open={expression == :caught or is_eye_open}/>
    <path class="mouth" d={mouth(expression)}/>
  </g>
}

view Eye(x: Int, is_open: Bool) {
  if is_open {
    <circle class="white" cx={x} cy="-2" r="6"/>
    <circle class="pupil" cx={x + 1} cy="-2" r="2.8"/>
  } else {
    <path class="lid" d="M {x - 5} -2 q 5 5 10 0"/>
  }
}
