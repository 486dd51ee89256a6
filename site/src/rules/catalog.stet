// What the stockpile keeps, and where.

pub table Store | label: Str   | condition: Str {
  main          | "Main store" | "Dry, below 35 °C"
  cool          | "Cool room"  | "15 to 25 °C"
  cold          | "Cold room"  | "2 to 8 °C"
}

// `plural` is the label as it's written inside a sentence.
pub table Supply | label: Str          | plural: Str         | unit: Str    | units: Str {
  gloves         | "Exam gloves"       | "exam gloves"       | "glove"      | "gloves"
  respirators    | "Respirators"       | "respirators"       | "respirator" | "respirators"
  dressings      | "Sterile dressings" | "sterile dressings" | "dressing"   | "dressings"
  saline         | "IV saline"         | "IV saline bags"    | "bag"        | "bags"
  rapid_tests    | "Rapid test kits"   | "rapid test kits"   | "kit"        | "kits"
  pcr_tests      | "PCR test kits"     | "PCR test kits"     | "kit"        | "kits"
}
