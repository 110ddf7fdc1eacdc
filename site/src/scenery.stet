// The night, and the house in cross-section, behind the map.
import ./plans { Plan }

const star_count = 46

pub view Scenery(plan: Plan) {
  <g class="scenery">
    for star in 0..star_count {
      <circle
        class="star"
        cx={(star * star * 97 + 31) % 1060}
        cy={(star * 173 + 20) % 430}
        r={1.0 + F64(star % 3) * 0.5}
      />
    }
    <path
      class="moon"
      transform="translate({plan.moon.0} {plan.moon.1})"
      d="M 6 -29 A 30 30 0 1 0 27 13 A 24 24 0 0 1 6 -29 Z"
    />
    <path class="grounds" d={plan.grounds}/>
    <path class="walls" d={plan.walls}/>
    <path class="roof" d={plan.roof}/>
    <path class="floors" d={plan.floors}/>
    for index, (x, y) in plan.windows key index {
      <path
        class="window"
        transform="translate({x} {y})"
        d="M -22 26 V -6 A 22 22 0 0 1 22 -6 V 26 Z M 0 -28 V 26 M -22 2 H 22"
      />
    }
  </g>
}
