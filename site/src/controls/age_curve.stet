import ../charts/scale { Axis }
import ../model/curves { oldest_age }

// A sketch of a percentage against a boiler's age. `tenths` has a value for each age from 0 up.
pub view AgeCurve(label: Str, tenths: [F64]) {
  top = Axis.covering(tenths.map(it => it.ceil().to_int() else panic("a rate is finite"))).high
  points =
    List.filled_by(tenths.size, age => "{age},{(F64(top) - tenths[age]).to_fixed(1)}").join(" ")

  <div class="curve" role="img" aria-label="{label}, by age">
    <div class="rates"><span>"{top / 10}%"</span><span>"0"</span></div>
    <svg viewBox="0 0 {oldest_age} {top}" preserveAspectRatio="none" aria-hidden="true">
      <polygon points="0,{top} {points} {oldest_age},{top}"/>
      <polyline points={points}/>
    </svg>
    <div class="ages">
      <span>"New"</span>
      <span>{oldest_age / 2}</span>
      <span>"{oldest_age} years old"</span>
    </div>
  </div>
}
