// The colours that the wool comes in. Bawneen is the undyed cream of an Aran sweater.
pub table Wool | title: Str  | hue: Int | saturation: Int | lightness: F64 {
  bawneen      | "Bawneen"   | 41       | 44              | 87.0
  gorse        | "Gorse"     | 42       | 74              | 63.0
  madder       | "Madder"    | 8        | 58              | 58.0
  heather      | "Heather"   | 305      | 20              | 68.0
  sea_glass    | "Sea glass" | 165      | 28              | 68.0
}

// The wool's colour in full light at 1, and in deeper shade toward 0.
pub fn Wool.color(self, light: F64, opacity: F64 = 1.0) -> Text {
  // Shade looks truer when it's duller and warmer than the light.
  saturation = F64(@saturation) * (0.35 + 0.65 * min(light, 1.0).powi(2))
  hue = F64(@hue) - 11.0 * (1.0 - light)
  "hsl({hue.to_fixed(0)} {saturation.to_fixed(0)}% {(@lightness * light).to_fixed(1)}% / {opacity.to_fixed(2)})"
}
