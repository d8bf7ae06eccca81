// A drawing of each kind of cutting. Its colors come from the cutting's name, so that two ferns
// don't look the same, and each looks the same wherever it's shown.
import ../../share/cutting { Kind }

pub view Plant(kind: Kind, name: Str) {
  live seed = name.bytes.sum(byte => Int(byte))

  <svg class="plant" viewBox="0 0 120 90" aria-hidden="true" style.--hue={80 + @seed % 75}>
    match kind {
      :foliage => <Foliage/>
      :vine => <Vine/>
      :fern => <Fern/>
      :moss => <Moss/>
      :succulent => <Succulent/>
      :flowering => <Flowering hue={280 + @seed % 120}/>
    }
    <path class="soil" d="M28 90 Q34 78 60 78 Q86 78 92 90Z"/>
  </svg>
}

// A leaf that points up from the origin, 30 units long.
view Leaf(is_shaded: Bool) {
  <path class="leaf" class.shaded={is_shaded} d="M0 -2 C-15 3 -15 -17 0 -30 C15 -17 15 3 0 -2Z"/>
  <path class="vein" d="M0 -2 V-24 M0 -7 L-6 -12 M0 -7 L6 -12 M0 -14 L-4 -18 M0 -14 L4 -18"/>
}

view Foliage() {
  for i, angle in [-58, 56, -28, 30, 2] key i {
    length = 20 + i * 5
    <g transform="translate(60 81) rotate({angle})">
      <path class="stem" d="M0 0 V{-length}"/>
      <g transform="translate(0 {2 - length})"><Leaf is_shaded={i < 2}/></g>
    </g>
  }
}

const vine_leaves = [
  (56, 68, -75), (55, 56, 65), (57, 45, -60), (63, 35, 110), (71, 28, -25), (82, 25, 130),
  (92, 28, 55),
]

view Vine() {
  <path class="stem" d="M60 81 C48 56 58 30 78 25 Q86 24 92 28"/>
  for i, (x, y, angle) in vine_leaves key i {
    <g transform="translate({x} {y}) rotate({angle}) scale(0.{75 - i * 5})">
      <Leaf is_shaded={i % 2 == 0}/>
    </g>
  }
}

view Fern() {
  for i, angle in [-62, 62, -32, 32, 0] key i {
    <g transform="translate(60 81) rotate({angle}) scale(0.{72 + i * 6})">
      <path class="stem" d="M0 0 V-68"/>
      for step in 0..9 {
        (y, reach) = (-20 - step * 6, 12 - step)
        <path
          class="leaf"
          class.shaded={i < 2}
          d="M0 {y} q{-reach} 2 {-reach} -6 q{reach} -1 {reach} 6 q{reach} 2 {reach} -6 q{-reach} -1 {-reach} 6"
        />
      }
    </g>
  }
}

const moss_tufts = [
  (47, 62, 13), (66, 58, 15), (33, 74, 11), (84, 72, 13), (52, 73, 13), (70, 74, 11),
]

view Moss() {
  for i, (x, top) in [(42, 32), (54, 22), (68, 26), (81, 38)] key i {
    <path class="stalk" d="M{x} 64 Q{x - 4} 44 {x} {top}"/>
    <ellipse class="capsule" cx={x + 1} cy={top} rx="2" ry="3.2"/>
  }
  for i, (x, y, radius) in moss_tufts key i {
    <circle class="leaf tuft" class.shaded={i < 2} cx={x} cy={y} r={radius}/>
  }
}

view Succulent() {
  for i, angle in [-78, 78, -52, 52, -20, 20, -40, 40, 0] key i {
    length = if i < 6 { 40 + i * 3 } else { 34 }
    <path
      class="leaf outlined"
      class.shaded={i < 6}
      transform="translate(60 81) rotate({angle})"
      d="M0 0 Q-17 {-length / 2} 0 {-length} Q17 {-length / 2} 0 0Z"
    />
  }
}

view Flowering(hue: Int) {
  <path class="stem" d="M60 81 C56 50 54 20 86 22"/>
  for i, angle in [-62, 58] key i {
    <g transform="translate(60 81) rotate({angle})"><Leaf is_shaded={i == 0}/></g>
  }
  for i, (x, y) in [(54, 42), (66, 22), (88, 25)] key i {
    <g transform="translate({x} {y})" fill="hsl({hue} 62% 72%)">
      for petal in 0..5 {
        <ellipse transform="rotate({petal * 72})" cy="-5.5" rx="3.8" ry="5"/>
      }
      <circle class="capsule" r="2.4"/>
    </g>
  }
}
