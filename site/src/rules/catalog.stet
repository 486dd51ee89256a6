// What the stockpile keeps, and where.

pub table Store | label: Str   | condition: Str {
  main          | "Main store" | "Dry, below 35 °C"
  cool          | "Cool room"  | "15 to 25 °C"
  cold          | "Cold room"  | "2 to 8 °C"
}

pub table Supply | label: Str          | unit: Str    | units: Str {
  gloves         | "Exam gloves"       | "glove"      | "gloves"
  respirators    | "Respirators"       | "respirator" | "respirators"
  dressings      | "Sterile dressings" | "dressing"   | "dressings"
  saline         | "IV saline"         | "bag"        | "bags"
  rapid_tests    | "Rapid test kits"   | "kit"        | "kits"
  pcr_tests      | "PCR test kits"     | "kit"        | "kits"
}
