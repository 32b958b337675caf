// Draws one gauge.
import ../rules/amount { Amount, show }
import ../rules/gauge { Gauge }
import ../rules/geometry { needle_offset, offset, travel }
import ../rules/instrument { Face, Instrument }
import ../rules/ladder { Guide }
import ./faces { artwork, carry, numeral_center, numeral_size, numeral_width, pivot_y, track }

// A needle that's hidden isn't drawn at all. `ghost` adds a dashed one, for a wrong answer.
pub view Dial(gauge: Gauge, guide: Guide, has_needle: Bool, ghost: Amount? = none) {
  instrument = gauge.instrument
  face = instrument.face
  label = if has_needle { "Needle at {show(gauge.reading())}" } else { "Needle hidden" }

  <svg class="dial {face.name}" viewBox="0 0 200 200" role="img" aria-label={label}>
    <Casing face={face}/>
    if guide == :band { <Band instrument={instrument}/> }
    <Ticks instrument={instrument}/>
    if guide == :marks { <LimitMarks instrument={instrument}/> }
    if ghost is some(amount) {
      <path
        class="wrong-needle"
        d={artwork(face).needle}
        transform={carry(face, offset(instrument, amount))}
      />
    }
    if has_needle {
      <path class="needle" d={artwork(face).needle} transform={carry(face, needle_offset(gauge))}/>
    }
    if face != :upright { <circle class="hub" cx="100" cy={pivot_y(face)} r="9"/> }
    <Numerals instrument={instrument}/>
  </svg>
}

view Casing(face: Face) {
  match face {
    :round => <circle class="casing" cx="100" cy="100" r="96"/>
    :fan => <rect class="casing" x="3" y="22" width="194" height="160" rx="14"/>
    :upright => <rect class="casing" x="44" y="4" width="104" height="192" rx="12"/>
  }
}

view Ticks(instrument: Instrument) {
  art = artwork(instrument.face)

  for tick in 0..=instrument.last {
    is_long = instrument.has_numeral_at(tick)
    <path
      class="tick"
      class.long={is_long}
      d={if is_long { art.long_tick } else { art.tick }}
      transform={carry(instrument.face, offset(instrument, instrument.amount_at(tick)))}
    />
  }
}

// These are drawn last, so that a needle never hides the number that it's read by.
view Numerals(instrument: Instrument) {
  amounts = instrument.numerals()
  size = numeral_size(instrument.face, amounts.map(amount => show(amount)))

  for amount in amounts {
    (x, y) = numeral_center(instrument.face, offset(instrument, amount))
    <text
      class="numeral"
      x={x.to_fixed(2)}
      y={y.to_fixed(2)}
      font-size={size.to_fixed(2)}
      textLength={(size * numeral_width(show(amount))).to_fixed(2)}
      lengthAdjust="spacingAndGlyphs"
    >
      {show(amount)}
    </text>
  }
}

// The band is one dash of the track, measured in the units of `travel`.
view Band(instrument: Instrument) {
  from = offset(instrument, instrument.lowest_allowed()).along(instrument.face)
  to = offset(instrument, instrument.highest_allowed()).along(instrument.face)
  length = travel(instrument.face)

  <path
    class="band"
    d={track(instrument.face)}
    pathLength={length}
    stroke-dasharray="0 {from} {to - from} {length}"
  />
}

view LimitMarks(instrument: Instrument) {
  for limit in [instrument.low, instrument.high].filter_map(it => it) {
    <path
      class="limit-mark"
      d={artwork(instrument.face).limit_mark}
      transform={carry(instrument.face, offset(instrument, limit))}
    />
  }
}
