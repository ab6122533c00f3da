// How each ware looks, as a whole pot and in pieces.
import ../drawing/sherds
import ../rules/finds { PitId, Ware }

pub table clay(ware: Ware) -> Literal {
  :corded  => "#c99a6b"
  :dotted  => "#e3b04b"
  :zigzag  => "#d9683a"
  :banded  => "#f0dfbf"
  :lattice => "#b4c084"
  :combed  => "#5fb3a4"
  :ringed  => "#b9cfee"
  :checked => "#d9998c"
  :fluted  => "#a995c4"
  :scaled  => "#7fb56a"
  :toothed => "#b7b3ab"
  :stepped => "#f09a52"
}

table ink(ware: Ware) -> Literal {
  :banded            => "#b23a26"
  :zigzag            => "#fbe6c8"
  :ringed            => "#24488f"
  :combed or :scaled => "#14463c"
  else               => "#402515"
}

// The strokes of a tile that's 12 pixels square.
table motif(ware: Ware) -> Literal {
  :corded  => "M1 4.5l2-3M5 4.5l2-3M9 4.5l2-3M1 7.5l2 3M5 7.5l2 3M9 7.5l2 3"
  :dotted  => "M2.6 3a.4.4 0 1 0 0-.1M8.6 3a.4.4 0 1 0 0-.1M4.6 9a.4.4 0 1 0 0-.1M10.4 9a.4.4 0 1 0 0-.1"
  :zigzag  => "M0 5l3-4 3 4 3-4 3 4M0 11l3-4 3 4 3-4 3 4"
  :banded  => "M0 2h12M0 3h12M0 4h12M0 9h12"
  :lattice => "M0 6l6-6 6 6-6 6zM6 6h.1"
  :combed  => "M0 4q3-4 6 0t6 0M0 8q3-4 6 0t6 0"
  :ringed  => "M2.5 6a3.5 3.5 0 1 0 0-.1M6 6h.1"
  :checked => "M0 3h12M0 9h12M3 0v12M9 0v12"
  :fluted  => "M2 0v12M6 0v12M10 0v12"
  :scaled  => "M0 0a6 5 0 0 0 12 0M-6 6a6 5 0 0 0 12 0 6 5 0 0 0 12 0"
  :toothed => "M0 10h12M2 10l4-7 4 7M6 3v7"
  :stepped => "M0 9h2V3h7v3H6v3h6"
}

// A pot's outline, in a box that's 48 pixels square.
table profile(ware: Ware) -> Literal {
  :corded or :toothed => "M9 8h30l-2 6c7 12 0 27-13 32C11 41 4 26 11 14z"
  :dotted or :checked => "M13 13h22l-3 5c16 7 13 28-8 28S0 25 16 18z"
  :zigzag or :stepped => "M9 6h30c-5 8-5 12-3 17 4 9 1 16-4 23H16c-5-7-8-14-4-23 2-5 2-9-3-17z"
  :banded or :scaled  => "M16 3h16l-3 4v4c18 5 14 21 1 35H18C5 32 1 16 19 11V7z"
  :lattice            => "M6 17h36l-3 5 7 8-14 14v2H16v-2L2 30l7-8z"
  :combed             => "M11 3h17l-1 4c19-3 21 16 10 23 0 7-4 12-8 16H14C3 35 5 24 16 17V9zM27 11v6l8 8c8-6 4-16-8-14z"
  :ringed             => "M4 12h40c0 13-6 20-17 23v6l8 5H13l8-5v-6C10 32 4 25 4 12z"
  :fluted             => "M18 2h12l-2 3v12c16 5 17 20 4 29H16C3 37 4 22 20 17V5z"
}

// The page draws this once, for every pot and sherd to refer to.
pub view Patterns() {
  <svg class="patterns" aria-hidden="true">
    for ware in Ware.all {
      <pattern id="ware-{Int(ware)}" width="12" height="12" patternUnits="userSpaceOnUse">
        <rect width="12" height="12" fill={clay(ware)}/>
        <path
          d={motif(ware)}
          fill="none"
          stroke={ink(ware)}
          stroke-width="1.15"
          stroke-linecap="round"
        />
      </pattern>
    }
    <linearGradient id="roundness">
      <stop offset="0" stop-opacity="0.25"/>
      <stop offset="0.35" stop-opacity="0"/>
      <stop offset="1" stop-opacity="0.45"/>
    </linearGradient>
  </svg>
}

pub view Pot(ware: Ware, size: Int) {
  <svg class="pot" viewBox="0 0 48 48" width={size} height={size} aria-hidden="true">
    <path d={profile(ware)} fill="url(#ware-{Int(ware)})"/>
    <path d={profile(ware)} fill="url(#roundness)"/>
  </svg>
}

// A row of fragments on a strip of exactly this width. It stands at the origin of the drawing it's
// in.
pub view Sherds(pit: PitId, ware: Ware, width: F64) {
  seed = i128(pit) * Ware.all.size + Int(ware)

  for at, sherd in sherds.row(width, seed) key at {
    <path
      class="sherd"
      d={sherd.outline}
      transform="translate({sherd.x} {sherd.y}) rotate({sherd.tilt})"
      fill="url(#ware-{Int(ware)})"
    />
  }
  <rect class="strip" x={-width / 2.0} width={width} height="3" fill={clay(ware)}/>
}
