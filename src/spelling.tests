expect fold(" Jobless_Rate  (%)") == "jobless rate (%)"
expect fold("ÎLE\u{a0}de France") == fold("I\u{302}le de france")
expect fold("Change (%)") != fold("Change ($)")

test "every kind of space is the same in a name" {
  for code in 0..0x10000 {
    if Char.of(u32(code)) is some(space) and space.is_space() {
      expect fold("Taux{space}(%)") == "taux (%)"
    }
  }
}
