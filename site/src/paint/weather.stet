// Each track is raced at its own time of day.
import ../rules/tracks { Track }
import ./color { Color, hex }

pub type Light = sun(height: F64, color: Color) | aurora

pub data Weather {
  zenith: Color,
  horizon: Color,
  haze: Color,
  rock: Color,
  snow: Color,
  lit_ice: Color,
  shaded_ice: Color,
  pine: Color,
  light: Light,
}

pub fn weather_of(track: Track) -> Weather {
  match track {
    :meadow => Weather {
      zenith: hex(0x2f7fdc),
      horizon: hex(0xbfe3fb),
      haze: hex(0xd9e9f8),
      rock: hex(0x5a7fb5),
      snow: hex(0xf6faff),
      lit_ice: hex(0xd6f3ff),
      shaded_ice: hex(0x4d9fd8),
      pine: hex(0x17594f),
      light: :sun(0.2, hex(0xfffbe6)),
    }
    :gorge => Weather {
      zenith: hex(0x45348a),
      horizon: hex(0xffb06b),
      haze: hex(0xe7a9ae),
      rock: hex(0x59407f),
      snow: hex(0xfbdfe0),
      lit_ice: hex(0xffe9df),
      shaded_ice: hex(0x7479cf),
      pine: hex(0x2f2c58),
      light: :sun(0.09, hex(0xfff0b8)),
    }
    :glacier => Weather {
      zenith: hex(0x050a24),
      horizon: hex(0x153f63),
      haze: hex(0x1d3a63),
      rock: hex(0x0d1b3d),
      snow: hex(0x6483b8),
      lit_ice: hex(0xb9f1fa),
      shaded_ice: hex(0x2a6fb5),
      pine: hex(0x0a2238),
      light: :aurora,
    }
  }
}
