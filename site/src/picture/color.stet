// Colors, and how the evening's light changes them.

pub data Color { red: F64, green: F64, blue: F64 }

pub fn hex(code: Int) -> Color {
  Color { red: F64(code >> 16), green: F64((code >> 8) & 255), blue: F64(code & 255) }
}

pub fn between(from: F64, to: F64, share: F64) -> F64 { from + (to - from) * share }

pub fn Color.mix(self, other: Color, share: F64) -> Color {
  Color {
    red: between(@red, other.red, share),
    green: between(@green, other.green, share),
    blue: between(@blue, other.blue, share),
  }
}

pub fn Color.css(self, opacity: F64 = 1.0) -> Text {
  "rgb({@red.round()} {@green.round()} {@blue.round()} / {opacity.to_fixed(3)})"
}

pub table Tone | afternoon: Int | sunset: Int | night: Int {
  zenith       | 0x6f9db4       | 0x4a5487    | 0x111936
  sky          | 0xcfd6bd       | 0xc9838a    | 0x2c3563
  horizon      | 0xfbe3a6       | 0xffb56b    | 0x8a6481
  cloud        | 0xfff3d6       | 0xf7a58c    | 0x3f4470
  far_hill     | 0x9aa9ab       | 0x8a6c8c    | 0x31355c
  near_hill    | 0x6f8574       | 0x5a4f6b    | 0x202744
  land         | 0x565e35       | 0x40392f    | 0x161d28
  shallows     | 0x8b9a8c       | 0x8a6670    | 0x30375a
  deeps        | 0x1f3236       | 0x201f35    | 0x0a1020
  peat         | 0x2b2116       | 0x1f1717    | 0x0b0d14
  moss         | 0x62702f       | 0x4e5029    | 0x22322e
  grass        | 0x93993f       | 0x86763a    | 0x3a5148
  straw        | 0xe2c775       | 0xe8a563    | 0x7c8f8c
}

// `dusk` runs from 0, when you set out, to 1, when the light has gone.
pub fn Tone.at(self, dusk: F64) -> Color {
  sunset_at = 0.6
  if dusk < sunset_at { return hex(@afternoon).mix(hex(@sunset), dusk / sunset_at) }
  hex(@sunset).mix(hex(@night), (dusk - sunset_at) / (1.0 - sunset_at))
}

expect Tone.peat.at(0.0).css() == "rgb(43 33 22 / 1.000)"
expect Tone.peat.at(1.0).css(0.5) == "rgb(11 13 20 / 0.500)"
