// The landscape's colors at each time of day. The gorge is dark in all of them, so that pale
// letters stand out against it.
import ../drawing/paint { Ramp }

pub table Light | label: Str {
  dawn          | "Dawn"
  noon          | "Noon"
  dusk          | "Dusk"
}

// The sky's ramp runs outward from the sun, and the others run from dark to light.
pub data Palette { sky: Ramp, peaks: Ramp, gorge: Ramp, river: Ramp, rock: Ramp, stone: Ramp }

pub fn Light.palette(self) -> Palette {
  match self {
    :dawn => Palette {
      sky: Ramp("#ffd98a #fbb065 #f28a62 #d96a72 #a3588a #62508f"),
      peaks: Ramp("#453a78 #6b5090 #a87fae #f0cfd0 #fff6ec"),
      gorge: Ramp("#12152f #1e2550 #32386f #50548f #8a82b0"),
      river: Ramp("#0d4a66 #14788c #35aaa8 #9fdfcf #fff1d0"),
      rock: Ramp("#251322 #54222c #8c3a2e #bf6236 #e2984f"),
      stone: Ramp("#2b2130 #554350 #87706e #bba08b #e8d2ae"),
    }
    :noon => Palette {
      sky: Ramp("#fff3c2 #cfe9dc #96d2e2 #62b0de #3f8ccd #2d6cb5"),
      peaks: Ramp("#244e66 #38637c #7498b2 #d5e6f0 #ffffff"),
      gorge: Ramp("#091e22 #103237 #1a4844 #336552 #86a884"),
      river: Ramp("#0f5560 #17868a #45bba6 #aee8cf #ffffff"),
      rock: Ramp("#241c16 #4f3620 #87582b #b9853f #e0ba6c"),
      stone: Ramp("#26272a #4e4e4c #807b70 #b4ac98 #e6dfc6"),
    }
    :dusk => Palette {
      sky: Ramp("#ffa04a #ec5f45 #b03660 #66286e #2f215c #161840"),
      peaks: Ramp("#26163e #43204f #853b66 #e08a84 #ffc9a0"),
      gorge: Ramp("#0d0a1c #1e1132 #371a47 #5d2857 #9c4a66"),
      river: Ramp("#1c1d52 #38337c #8c4a8e #ee8468 #ffd08a"),
      rock: Ramp("#0e1022 #1c2444 #333d66 #615a82 #b07f86"),
      stone: Ramp("#1b1829 #3a3349 #665567 #a07f80 #dcb196"),
    }
  }
}
